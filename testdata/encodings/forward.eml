Subject: Fwd
Content-Type: message/rfc822
Content-Transfer-Encoding: base64

RnJvbTogQm8NClN1YmplY3Q6IFN3YXJtDQoNCkluIHRoZSBjaHVyY2h5YXJkLg0K
-- 
Bees list
