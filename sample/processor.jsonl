{"type":"approval","attempt":"A2","at":"2027-01-05T12:01:24-03:00","charge":"E904","amount":8990}
{"type":"approval","attempt":"B1","at":"2027-01-05T13:15:04-03:00","charge":"N512","amount":12000}
{"type":"approval","attempt":"B2","at":"2027-01-05T13:16:03-03:00","charge":"N513","amount":12000}
{"type":"approval","attempt":"A1","at":"2027-01-05T12:47:12-03:00","charge":"N501","amount":8990}
{"type":"approval","attempt":"C2","at":"2027-01-05T15:41:03-03:00","charge":"N530","amount":1550}
{"type":"approval","attempt":"A1","at":"2027-01-05T15:47:12-03:00","charge":"N501","amount":8990}
{"type":"approval","attempt":"D1","at":"2027-01-05T18:05:05-03:00","charge":"N560","amount":129900}
{"type":"reversal","attempt":"D1","at":"2027-01-05T18:09:00-03:00"}
