From list@x.org Mon Mar  1 10:00:00 2004From: Ann <ann@x.org>Subject: JarsDate: 1 Mar 2004 10:00:00 +0000Message-ID: <ann1@x>Who has jars?From list@x.org Mon Mar  1 10:00:00 2004From: Bo <bo@x.org>Subject: Re: JarsDate: 2 Mar 2004 10:00:00 +0000Message-ID: <bo2@x>In-Reply-To: <ann1@x>I do.