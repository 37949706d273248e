From MAILER-DAEMON
From: Ann

One.

From MAILER-DAEMON
Subject: "From the hive"
From: Bo

Two.
