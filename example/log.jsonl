{"id":"R1","at":"2027-01-01T08:00:00Z","type":"request","site":"Riverside","goods":{"blanket":200,"tent":30}}
{"id":"A1","at":"2027-01-01T14:00:00Z","type":"approval","site":"Riverside","goods":{"blanket":200,"tent":25}}
{"id":"N1","at":"2027-01-01T14:00:00Z","type":"decline","site":"Riverside","goods":{"tent":5}}
{"id":"D1","at":"2027-01-02T06:00:00Z","type":"dispatch","site":"Riverside","goods":{"blanket":200},"in_place_of":{"tent":{"tarp":50}}}
{"id":"G1","at":"2027-01-05T11:00:00Z","type":"receipt","shipment":"D1","goods":{"blanket":200,"tarp":38}}
{"id":"L1","at":"2027-01-05T11:00:00Z","type":"loss","shipment":"D1"}
{"id":"C1","at":"2027-01-04T09:00:00Z","type":"count","site":"Riverside","goods":{"blanket":230}}
{"id":"R2","at":"2027-01-05T16:00:00Z","type":"request","site":"Hilltop","goods":{"hygiene kit":40}}
{"id":"W1","at":"2027-01-06T07:00:00Z","type":"withdrawal","site":"Hilltop","goods":{"bucket":10}}
{"id":"D2","at":"2027-01-06T10:00:00Z","type":"dispatch","site":"Hilltop","goods":{"hygiene kit":30}}
