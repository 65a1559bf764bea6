{"date":"2026-01-01","type":"founder","member":"ann","employer":"Acme"}
{"date":"2026-01-01","type":"founder","member":"bo","employer":"Acme"}
{"date":"2026-01-01","type":"founder","member":"cy","employer":"Acme"}
{"date":"2026-01-01","type":"founder","member":"di","employer":"Bolt"}
{"date":"2026-01-01","type":"founder","member":"ed"}
{"date":"2026-01-01","type":"founder","member":"flo"}
{"date":"2026-01-01","type":"founder","member":"hal"}
{"date":"2026-01-20","type":"contribution","member":"gus"}
{"date":"2026-02-03","type":"contribution","member":"gus"}
{"date":"2026-02-05","type":"contribution","member":"ann"}
{"date":"2026-02-09","type":"contribution","member":"bo"}
{"date":"2026-02-10","type":"contribution","member":"di"}
{"date":"2026-02-11","type":"contribution","member":"flo"}
{"date":"2026-02-20","type":"contribution","member":"ed"}
{"date":"2026-03-01","type":"leave","member":"flo","through":"2026-03-31"}
{"date":"2026-03-02","type":"nomination","motion":"m1","nominee":"gus","by":"di"}
{"date":"2026-03-03","type":"ballot","motion":"m1","member":"ann","vote":"yes"}
{"date":"2026-03-03","type":"ballot","motion":"m1","member":"bo","vote":"no"}
{"date":"2026-03-03","type":"ballot","motion":"m1","member":"cy","vote":"yes"}
{"date":"2026-03-03","type":"ballot","motion":"m1","member":"di","vote":"yes"}
{"date":"2026-03-03","type":"ballot","motion":"m1","member":"hal","vote":"abstain"}
{"date":"2026-03-04","type":"ballot","motion":"m1","member":"bo","vote":"yes"}
{"date":"2026-03-06","type":"motion","motion":"m2"}
{"date":"2026-03-09","type":"ballot","motion":"m2","member":"gus","vote":"yes"}
{"date":"2026-03-09","type":"ballot","motion":"m2","member":"ann","vote":"yes"}
{"date":"2026-03-09","type":"ballot","motion":"m2","member":"bo","vote":"yes"}
{"date":"2026-03-09","type":"ballot","motion":"m2","member":"di","vote":"no"}
{"date":"2026-03-09","type":"ballot","motion":"m2","member":"hal","vote":"no"}
{"date":"2026-03-15","type":"employer","member":"bo","employer":"Bolt"}
{"date":"2026-03-16","type":"contribution","member":"hal"}
{"date":"2026-03-18","type":"motion","motion":"m3"}
{"date":"2026-03-19","type":"ballot","motion":"m3","member":"gus","vote":"yes"}
{"date":"2026-03-19","type":"ballot","motion":"m3","member":"ann","vote":"no"}
