Subject: Signed
Content-Transfer-Encoding: base64

bmHDr3ZlCg==

Thanks
Anne
