From list@x.org Mon Mar  1 10:00:00 2004
From: Ann <ann@x.org>
Subject: Ask cy@x.org
Date: 1 Mar 2004 10:00:00 +0000
Message-ID: <a@x.org>

Write to ann@x.org.
> Dev <DEV@Mail.Example-2.COM> wrote to ann@x.org:
Jars are 3@1.50 from root@localhost or @home.
http://lists.example/options/ann%40x.org

