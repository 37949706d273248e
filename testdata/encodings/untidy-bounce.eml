Subject: Bounce
Content-Type: message/delivery-status

Action: failed
Sorry

Status: 5
