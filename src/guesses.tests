import ./helpers { arriving, forest_of, links_of, mail }
import ./mailboxes { Mail }
import ./recorded

fn guessed(mails: [Mail]) -> (Text, List<NoGuess>) {
  var forest = forest_of(mails)
  recorded.link(edit forest)
  loose = link(edit forest)
  (links_of(forest), loose.map(each => each.why))
}

const swarm = "My bees are hanging in a tree."
const honey = "My honey has set in the jars."

fn reply(day: Int, text: Str) -> Mail { mail("r", day, subject: "Re: Help with bees", text: text) }

test "a reply joins the post that it quotes, and not the latest one" {
  mails = [mail("a", 1, text: swarm), mail("b", 2, text: honey), reply(3, "> {swarm}")]
  expect guessed(mails) == ("r>a", [])
}

test "a title and a date alone join nothing" {
  mails = [mail("a", 1, text: swarm), mail("b", 1, text: honey), reply(1, "Try a box.")]
  expect guessed(mails) == ("", [:quotes_nothing])
}

test "a reply to a lost post doesn't join another with its title" {
  expect guessed([mail("b", 1, text: honey), reply(2, "> {swarm}")]) == ("", [:no_source])
}

test "a pasted prompt isn't a quote" {
  expect guessed([mail("a", 1, text: swarm), mail("b", 2, text: "I typed\n> {swarm}")]) == ("", [])
}

test "an attribution stands in for Re:" {
  mails = [mail("a", 1, text: swarm), mail("b", 2, text: "Ann wrote:\n> {swarm}")]
  expect guessed(mails) == ("b>a", [])
}

test "a tie is left alone" {
  mails = [mail("a", 1, text: swarm), mail("b", 2, text: honey), reply(3, "> {swarm}\n> {honey}")]
  expect guessed(mails) == ("", [:tied_sources])
}

test "a quote from the future or from long ago is doubted" {
  (day, doubt) = each((99, Doubt.sent_before), (191, Doubt.sent_long_after))
  (links, loose) = guessed([mail("a", 100, text: swarm), reply(day, "> {swarm}")])
  expect links == "" and loose is [:doubted(_, _, given)] and given == doubt
}

test "a guess never replaces a recorded link" {
  mails = [mail("a", 1, text: swarm), Mail { ..reply(2, "> {swarm}"), in_reply_to: "<lost>" }]
  expect guessed(mails) == ("r>lost?", [])
}

test "a quote chooses among messages that share an ID, and otherwise the gap stays" {
  mails = [
    mail("a", 1, text: swarm),
    mail("a", 2, text: honey),
    mail("b", 3, "a", text: "> {honey}"),
    mail("c", 4, "a"),
  ]
  var forest = forest_of(mails)
  recorded.link(edit forest)
  _ = link(edit forest)
  expect forest.links[2] == Link { parent: 1, basis: :guessed(:quoted_holder) }
  expect links_of(forest) == "b>a c>a?"
}

test "replies to two versions of one post go under the first" {
  mails = [mail("a", 1, text: swarm), mail("a", 1, text: "{swarm}\nAn advert"), mail("c", 3, "a b")]
  expect guessed(mails) == ("c>b? b?>a", [])
}

test "a reply to a shared ID never joins another post, however much of it is quoted" {
  essay = List.filled_by(60, at => "word{at}").join(" ")
  posts = [mail("a", 1, text: swarm), mail("a", 2, text: honey), mail("x", 2, text: essay)]
  expect guessed(posts + [mail("r", 3, "a", "Re: Help with bees", "> {essay}")]) == ("r>a?", [])
  expect guessed(posts + [mail("r", 3, "a", "Re: Help with bees", "> {essay}\n> {honey}")])
    == ("r>a", [])
}

test "one ID with another sender, another date or no date isn't two versions of one post" {
  (first, second) = each(
    (mail("a", 1, text: swarm), mail("a", 1, text: honey, sender: "bo@x")),
    (mail("a", 1, text: swarm), mail("a", 2, text: honey)),
    (mail("a", none, text: swarm), mail("a", none, text: honey)),
  )
  expect guessed([first, second, mail("r", 3, "a")]) == ("r>a?", [])
}

test "the post that's quoted most is chosen, and two empty subjects don't match" {
  longer = "{honey} What now?"
  posts = [
    mail("a", 1, text: swarm),
    mail("b", 2, text: longer),
    mail("c", 2, text: "Mice ate all of my combs."),
  ]
  expect guessed(posts + [reply(3, "> {swarm}\n> {longer}\n> Mice ate all of my combs.")])
    == ("r>b", [])

  untitled = [mail("a", 1, "", "", swarm), mail("r", 2, "", "Re:", "> {swarm}")]
  expect guessed(untitled) is ("", [:doubted(_, _, :too_few_words)])
}

test "one version of a post isn't a reply to another" {
  text = "> {swarm}\n{swarm} Mine too!"
  expect guessed([reply(1, text), reply(1, "{text}\nAn advert")]).0 == ""
}

test "a reply to a shared ID doesn't go under a message that was sent after it" {
  mails = [mail("a", 1), mail("r", 2, "a", text: "> {swarm}"), mail("a", 900, text: swarm)]
  expect guessed(mails) == ("r>a?", [])
}

test "a version that has lost its reply headers doesn't take the replies out of their thread" {
  versions = [
    mail("b", 2, "", "Re: Help with bees", "Yes."),
    mail("b", 2, "a", "Re: Help with bees", "Yes.\nAn advert"),
  ]
  expect guessed([mail("a", 1), mail("c", 3, "a b")] + versions) == ("b>a b>a c>b", [])
}

test "an envelope's date allows a guess, or rules one out, as a Date would" {
  asked = each(mail("a", 100, text: swarm), arriving(100, mail("a", none, text: swarm)))
  answer = Mail { ..reply(0, "> {swarm}"), unix_seconds: none }
  expect guessed([asked, arriving(each(100, 190), answer)]) == ("r>a", [])
  expect guessed([asked, arriving(99, answer)]) is ("", [:doubted(_, _, :sent_before)])
  expect guessed([asked, arriving(191, answer)]) is ("", [:doubted(_, _, :sent_long_after)])
}

test "an envelope's date can show that two messages are versions of one post" {
  footed = arriving(2, mail("b", none, text: "Yes.\nAn advert"))
  stranger = mail("b", 2, sender: "bo@x")
  expect guessed([footed, mail("b", 2, text: "Yes."), mail("c", 3, "b")]).0 == "c>b"
  expect guessed([mail("a", 1), footed, stranger, mail("b", 2, "a", text: "Yes.")]).0 == "b>a b>a"
}
