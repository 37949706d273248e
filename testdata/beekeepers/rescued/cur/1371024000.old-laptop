From: Ann Okafor <ann@example.org>
Subject: Re: [Bees] Summer picnic
Date: Wed, 12 Jun 2013 09:00:00 +0100
Message-ID: <cake@ann.example>
In-Reply-To: <1@localhost>
Content-Type: text/html

<blockquote>Bring a veil and a cake.</blockquote><p>Honey &amp; ginger, as ever.</p>
