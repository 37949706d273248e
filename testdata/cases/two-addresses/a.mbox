From jo@x.org Mon Mar  1 10:00:00 2004
From: Jo <jo at x.org>, Kim <kim at y.org>
Subject: Jars
Date: 1 Mar 2004 10:00:00 +0000
Message-ID: <jo1@x>

Write to jo at x.org

From roy@x.org Mon Mar  1 10:00:00 2004
From: "Roy (Bees)" <roy@x.org> (by way of Quin <quin@y.org>)
Subject: Frames
Date: 2 Mar 2004 10:00:00 +0000
Message-ID: <roy2@x>

Write to roy at x.org

From pat@x.org Mon Mar  1 10:00:00 2004
From: Pat <pat@x.org> (by way of Quin <quin@y.org>)
Subject: Veils
Date: 3 Mar 2004 10:00:00 +0000
Message-ID: <pat3@x>

Write to quin at y.org

From bo@x.org Mon Mar  1 10:00:00 2004
From: Bo <bo@x.org>
Subject: Re: Printer
Date: 4 Mar 2004 10:00:00 +0000
Message-ID: <bo4@x>
In-Reply-To: <pat@x.org>

Try another cable.

From cy@x.org Mon Mar  1 10:00:00 2004
From: Cy <cy@x.org>
Subject: Re: Hives
Date: 5 Mar 2004 10:00:00 +0000
Message-ID: <cy5@x>
In-Reply-To: <pat@x.org>

Cedar lasts longest.

