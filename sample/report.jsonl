{"checkout":"A1","merchant":"padaria","order":"1042","verdict":"twice","bill":8990,"charged":17980,"grouped_by_timing":false,"far_apart":false,"possible_retries":[],"possible_retry_of":[],"charges":[{"id":"N501","attempt":"A1","looked_failed":true,"amount":8990,"returned":0,"is_reversed":false},{"id":"E904","attempt":"A2","looked_failed":false,"amount":8990,"returned":0,"is_reversed":false}],"refunds":[{"charge":"N501","attempt":"A1","amount":8990}],"receipts":[{"attempt":"A1","at":"2027-01-05T15:00:31.000Z","says":"declined","amount":8990,"problem":"was_charged"}],"questions":[],"events":[{"type":"attempt","at":"2027-01-05T15:00:00.000Z","attempt":"A1","repeats":0,"merchant":"padaria","terminal":"T1","order":"1042","method":"credit","amount":8990,"bill":8990},{"type":"timeout","at":"2027-01-05T15:00:30.000Z","attempt":"A1","repeats":0},{"type":"receipt","at":"2027-01-05T15:00:31.000Z","attempt":"A1","repeats":0,"says":"declined","amount":8990},{"type":"attempt","at":"2027-01-05T15:01:10.000Z","attempt":"A2","repeats":0,"merchant":"padaria","terminal":"T1","order":"1042","method":"pix","amount":8990,"bill":8990},{"type":"approval","at":"2027-01-05T15:01:24.000Z","attempt":"A2","repeats":0,"charge":"E904","amount":8990},{"type":"receipt","at":"2027-01-05T15:01:25.000Z","attempt":"A2","repeats":0,"says":"approved","amount":8990},{"type":"approval","at":"2027-01-05T15:47:12.000Z","attempt":"A1","repeats":1,"charge":"N501","amount":8990}]}
{"checkout":"B1","merchant":"cantina","order":null,"verdict":"split","bill":24000,"charged":24000,"grouped_by_timing":true,"far_apart":false,"possible_retries":[],"possible_retry_of":[],"charges":[{"id":"N512","attempt":"B1","looked_failed":false,"amount":12000,"returned":0,"is_reversed":false},{"id":"N513","attempt":"B2","looked_failed":false,"amount":12000,"returned":0,"is_reversed":false}],"refunds":[],"receipts":[],"questions":[],"events":[{"type":"attempt","at":"2027-01-05T16:15:00.000Z","attempt":"B1","repeats":0,"merchant":"cantina","terminal":"T7","method":"credit","amount":12000,"bill":24000},{"type":"approval","at":"2027-01-05T16:15:04.000Z","attempt":"B1","repeats":0,"charge":"N512","amount":12000},{"type":"receipt","at":"2027-01-05T16:15:05.000Z","attempt":"B1","repeats":0,"says":"approved","amount":12000},{"type":"attempt","at":"2027-01-05T16:16:00.000Z","attempt":"B2","repeats":0,"merchant":"cantina","terminal":"T7","method":"debit","amount":12000,"bill":24000},{"type":"approval","at":"2027-01-05T16:16:03.000Z","attempt":"B2","repeats":0,"charge":"N513","amount":12000},{"type":"receipt","at":"2027-01-05T16:16:04.000Z","attempt":"B2","repeats":0,"says":"approved","amount":12000}]}
{"checkout":"C1","merchant":"padaria","order":null,"verdict":"unresolved","bill":1550,"charged":1550,"grouped_by_timing":true,"far_apart":false,"possible_retries":[],"possible_retry_of":[],"charges":[{"id":"N530","attempt":"C2","looked_failed":false,"amount":1550,"returned":0,"is_reversed":false}],"refunds":[],"receipts":[{"attempt":"C1","at":"2027-01-05T18:40:31.000Z","says":"declined","amount":1550,"problem":"unconfirmed"}],"questions":[{"reason":"timed_out","id":"C1"}],"events":[{"type":"attempt","at":"2027-01-05T18:40:00.000Z","attempt":"C1","repeats":0,"merchant":"padaria","terminal":"T1","method":"debit","amount":1550,"bill":1550},{"type":"timeout","at":"2027-01-05T18:40:30.000Z","attempt":"C1","repeats":0},{"type":"receipt","at":"2027-01-05T18:40:31.000Z","attempt":"C1","repeats":0,"says":"declined","amount":1550},{"type":"attempt","at":"2027-01-05T18:41:00.000Z","attempt":"C2","repeats":0,"merchant":"padaria","terminal":"T1","method":"credit","amount":1550,"bill":1550},{"type":"approval","at":"2027-01-05T18:41:03.000Z","attempt":"C2","repeats":0,"charge":"N530","amount":1550}]}
{"checkout":"D1","merchant":"livraria","order":"77","verdict":"never_charged","bill":129900,"charged":0,"grouped_by_timing":false,"far_apart":false,"possible_retries":[],"possible_retry_of":[],"charges":[{"id":"N560","attempt":"D1","looked_failed":false,"amount":129900,"returned":129900,"is_reversed":true}],"refunds":[],"receipts":[{"attempt":"D1","at":"2027-01-05T21:05:06.000Z","says":"approved","amount":129900,"problem":"was_reversed"}],"questions":[],"events":[{"type":"attempt","at":"2027-01-05T21:05:00.000Z","attempt":"D1","repeats":0,"merchant":"livraria","terminal":"T3","order":"77","method":"credit","amount":129900,"bill":129900},{"type":"approval","at":"2027-01-05T21:05:05.000Z","attempt":"D1","repeats":0,"charge":"N560","amount":129900},{"type":"receipt","at":"2027-01-05T21:05:06.000Z","attempt":"D1","repeats":0,"says":"approved","amount":129900},{"type":"reversal","at":"2027-01-05T21:09:00.000Z","attempt":"D1","repeats":0}]}
