Subject: Sloppy
Content-Transfer-Encoding: base64

VGhlIGJlZXMgaGF2ZSBhbGwgZ29uZSB0byB0aGUgaGVhd!
 GhlciBmb3IgQXVndXN0Lg
