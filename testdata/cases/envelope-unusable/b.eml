From: Dev <dev@y.org>
Subject: Mouse guards
Message-ID: <d@y.org>

When do they come off?

