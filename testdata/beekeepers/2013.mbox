Recovered from the old server. Some headers were rebuilt by hand.

From dev@example.org Sat Feb  2 12:00:00 2013
From: Dev Rao <dev@example.org>
Subject: [Bees] Mouse guards
Date: Sat, 2 Feb 2013 12:00:00 +0000
Message-ID: <guards@dev.example>
In-Reply-To: <march@bo.example>

When do you all take your mouse guards off?

From bo@example.net Sat Feb  2 13:00:00 2013
From: Bo Lindqvist <bo@example.net>
Subject: Re: [Bees] Mouse guards
Date: Sat, 2 Feb 2013 14:00:00 +0100
Message-ID: <march@bo.example>
In-Reply-To: Message from Dev Rao <dev@example.org> of Saturday <guards@dev.example>

With the first willow pollen, or they scrape it off their legs.

From walt@example.com Mon Jun 10 08:00:00 2013
From: Walt <walt@example.com>
Subject: [Bees] Extractor for sale
Date: Mon, 10 Jun 2013 08:00:00 +0000
Message-ID: <1@localhost>

Four frames, hand cranked, one careful owner and several careless wasps.

From walt@example.com Tue Jun 11 08:00:00 2013
From: Walt <walt@example.com>
Subject: [Bees] Summer picnic
Date: Tue, 11 Jun 2013 08:00:00 +0000
Message-ID: <1@localhost>

The picnic is on the 22nd at the teaching apiary. Bring a veil and a cake.

From pat@example.net Wed Jun 12 08:00:00 2013
From: Pat <pat@example.net>
Subject: Re:
Date: sometime in June
Message-ID: <count@pat.example>
In-Reply-To: <1@localhost>

Yes please.
