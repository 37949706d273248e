<meta name="viewport" content="width=device-width, initial-scale=1">
<style>
:root { color-scheme: light dark; --ink: #222; --paper: #fff; --soft: #595959; --line: #ccc; --link: #0b57a4; --tint: #eef3f8 }
@media (prefers-color-scheme: dark) {
  :root { --ink: #e6e6e6; --paper: #191919; --soft: #b0b0b0; --line: #555; --link: #8cc2ff; --tint: #24303c }
}
body { max-width: 62rem; margin: 0 auto; padding: 1rem .6rem; font: 1rem/1.5 system-ui, sans-serif; color: var(--ink); background: var(--paper); overflow-wrap: anywhere }
a { color: var(--link) }
h1 { font-size: 1.5rem; line-height: 1.25 }
h2 { font-size: 1rem; margin: 0 }
p { margin: 0 }
ul { padding: 0; list-style: none }
li, article { padding: .6rem 0; border-top: 1px solid var(--line) }
article:target { background: var(--tint) }
.replies { padding-left: clamp(.3rem, 1.4vw, 1.1rem); border-left: 1px solid var(--line) }
.note { color: var(--soft); font-size: .9rem }
.gap h2 { color: var(--soft); font-style: italic }
.guess { width: fit-content; padding: 0 .4rem; border-radius: .2rem; color: #222; background: #ffe08a }
.guess a { color: #0b4a8c }
.text { margin: .4rem 0; white-space: pre-wrap }
blockquote { margin: .2rem 0; padding-left: .4rem; border-left: 3px solid var(--link); color: var(--soft) }
@media (min-width: 50rem) { .text { font: .9rem/1.5 ui-monospace, monospace } }
</style>
