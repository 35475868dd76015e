{"type":"attempt","attempt":"A1","at":"2027-01-05T12:00:00-03:00","merchant":"padaria","terminal":"T1","order":"1042","method":"credit","amount":8990,"bill":8990}
{"type":"timeout","attempt":"A1","at":"2027-01-05T12:00:30-03:00"}
{"type":"receipt","attempt":"A1","at":"2027-01-05T12:00:31-03:00","says":"declined","amount":8990}
{"type":"attempt","attempt":"A2","at":"2027-01-05T12:01:10-03:00","merchant":"padaria","terminal":"T1","order":"1042","method":"pix","amount":8990,"bill":8990}
{"type":"receipt","attempt":"A2","at":"2027-01-05T12:01:25-03:00","says":"approved","amount":8990}
{"type":"attempt","attempt":"B1","at":"2027-01-05T13:15:00-03:00","merchant":"cantina","terminal":"T7","method":"credit","amount":12000,"bill":24000}
{"type":"receipt","attempt":"B1","at":"2027-01-05T13:15:05-03:00","says":"approved","amount":12000}
{"type":"attempt","attempt":"B2","at":"2027-01-05T13:16:00-03:00","merchant":"cantina","terminal":"T7","method":"debit","amount":12000,"bill":24000}
{"type":"receipt","attempt":"B2","at":"2027-01-05T13:16:04-03:00","says":"approved","amount":12000}
{"type":"attempt","attempt":"C1","at":"2027-01-05T15:40:00-03:00","merchant":"padaria","terminal":"T1","method":"debit","amount":1550,"bill":1550}
{"type":"timeout","attempt":"C1","at":"2027-01-05T15:40:30-03:00"}
{"type":"receipt","attempt":"C1","at":"2027-01-05T15:40:31-03:00","says":"declined","amount":1550}
{"type":"attempt","attempt":"C2","at":"2027-01-05T15:41:00-03:00","merchant":"padaria","terminal":"T1","method":"credit","amount":1550,"bill":1550}
{"type":"attempt","attempt":"D1","at":"2027-01-05T18:05:00-03:00","merchant":"livraria","terminal":"T3","order":"77","method":"credit","amount":129900,"bill":129900}
{"type":"receipt","attempt":"D1","at":"2027-01-05T18:05:06-03:00","says":"approved","amount":129900}
