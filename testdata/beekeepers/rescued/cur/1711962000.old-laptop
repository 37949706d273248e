From: Mei Tanaka <mei@example.org>
Subject: Re: [Bees] Twenty years of this list
Date: Mon, 1 Apr 2024 09:00:00 +0000
Message-ID: <years@mei.example>
References: <anniversary@ann.example> <years@mei.example>

I was six when that swarm landed in our pear tree. I have nine hives now.
