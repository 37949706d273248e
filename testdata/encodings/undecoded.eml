Subject: Fwd
Content-Type: message/rfc822
Content-Transfer-Encoding: base64

From: Bo
Subject: Swarm

In the churchyard.
