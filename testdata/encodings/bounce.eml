Subject: Bounce
Content-Type: message/delivery-status

Reporting-MTA: dns; x

Action: failed
