{"draft":{"particulars":{"venue":"The Eel & Lantern","address":"14 Chandlers’ Quay, Tollmouth","holder":"Okafor & Daughters Ltd","supervisor":"Marguerite Okafor","number":"TOL/0417","hearing":"2027-01-05"},"opening":[{"days":["monday","tuesday","wednesday","thursday"],"from":44,"until":94},{"days":["friday","saturday"],"from":44,"until":8},{"days":["sunday"],"from":48,"until":4}],"areas":{"items":[{"id":1,"name":"Main Bar","is_outdoors":false,"capacity":120},{"id":2,"name":"Cellar","is_outdoors":false,"capacity":80},{"id":3,"name":"Terrace","is_outdoors":true,"capacity":40}],"deleted":[{"id":4,"name":"Roof Garden","is_outdoors":true,"capacity":25}],"next_id":5},"permissions":{"items":[{"id":1,"activity":"alcohol","areas":[1,2,3],"hours":[{"days":["monday","tuesday","wednesday","thursday"],"from":44,"until":92},{"days":["friday","saturday"],"from":44,"until":6},{"days":["sunday"],"from":48,"until":2}]},{"id":2,"activity":"live_music","areas":[1,2],"hours":[{"days":["friday"],"from":76,"until":0},{"days":["saturday"],"from":76,"until":8}]},{"id":3,"activity":"recorded_music","areas":[1,3],"hours":[{"days":["monday","tuesday","wednesday","thursday","friday","saturday","sunday"],"from":48,"until":92}]},{"id":4,"activity":"dancing","areas":[2],"hours":[{"days":["friday","saturday"],"from":84,"until":6}]}],"deleted":[],"next_id":5},"conditions":{"items":[{"id":1,"title":"Proof of age","effect":"duty","wording":[{"words":"Anyone who appears to be under 25 shall show photographic proof of age before being served alcohol."}],"stock_code":"C1"},{"id":2,"title":"Door staff","effect":"duty","hours":[{"days":["friday","saturday"],"from":84,"until":12}],"wording":[{"words":"Two registered door supervisors shall be on duty while the premises are open."}],"stock_code":"D1"},{"id":3,"title":"Door register","effect":"duty","wording":[{"words":"The supervisors required by condition "},{"condition":2},{"words":" shall sign a register at the start of each shift."}],"stock_code":"D2"},{"id":4,"title":"Last entry","effect":"duty","hours":[{"days":["friday","saturday"],"from":4,"until":12}],"wording":[{"words":"No customer shall be admitted or readmitted."}],"stock_code":"D3"},{"id":5,"title":"Outdoor curfew","effect":"shut","area":3,"hours":[{"days":["monday","tuesday","wednesday","thursday","friday","saturday","sunday"],"from":88,"until":36}],"wording":[{"words":""}],"stock_code":"N1"},{"id":6,"title":"Furniture","effect":"duty","wording":[{"words":"When the "},{"area":3},{"words":" closes under condition "},{"condition":5},{"words":", its tables shall be stacked and chained."}]},{"id":7,"title":"Outdoor speakers","effect":{"ban":"recorded_music"},"area":3,"hours":[{"days":["monday","tuesday","wednesday","thursday","friday","saturday","sunday"],"from":80,"until":36}],"wording":[{"words":""}],"stock_code":"N2"},{"id":8,"title":"Cellar stairs","effect":{"limit":60},"area":2,"hours":[{"days":["friday","saturday"],"from":0,"until":8}],"wording":[]},{"id":9,"title":"Parapet","effect":"duty","area":3,"wording":[{"words":"No drinks shall be left on the parapet."}]}],"deleted":[],"next_id":10}},"last_issue":{"license":{"particulars":{"venue":"The Eel & Lantern","address":"14 Chandlers’ Quay, Tollmouth","holder":"Okafor & Daughters Ltd","supervisor":"Marguerite Okafor","number":"TOL/0417","hearing":"2027-01-05"},"opening":[{"days":["monday","tuesday","wednesday","thursday"],"from":44,"until":94},{"days":["friday","saturday"],"from":44,"until":8},{"days":["sunday"],"from":48,"until":4}],"areas":{"items":[{"id":1,"name":"Main Bar","is_outdoors":false,"capacity":120},{"id":2,"name":"Cellar","is_outdoors":false,"capacity":80},{"id":3,"name":"Terrace","is_outdoors":true,"capacity":40}],"deleted":[{"id":4,"name":"Roof Garden","is_outdoors":true,"capacity":25}],"next_id":5},"permissions":{"items":[{"id":1,"activity":"alcohol","areas":[1,2,3],"hours":[{"days":["monday","tuesday","wednesday","thursday"],"from":44,"until":92},{"days":["friday","saturday"],"from":44,"until":6},{"days":["sunday"],"from":48,"until":2}]},{"id":2,"activity":"live_music","areas":[1,2],"hours":[{"days":["friday"],"from":76,"until":0},{"days":["saturday"],"from":76,"until":8}]},{"id":3,"activity":"recorded_music","areas":[1,3],"hours":[{"days":["monday","tuesday","wednesday","thursday","friday","saturday","sunday"],"from":48,"until":92}]},{"id":4,"activity":"dancing","areas":[2],"hours":[{"days":["friday","saturday"],"from":84,"until":6}]}],"deleted":[],"next_id":5},"conditions":{"items":[{"id":1,"title":"Proof of age","effect":"duty","wording":[{"words":"Anyone who appears to be under 25 shall show photographic proof of age before being served alcohol."}],"stock_code":"C1"},{"id":2,"title":"Door staff","effect":"duty","hours":[{"days":["friday","saturday"],"from":84,"until":12}],"wording":[{"words":"Two registered door supervisors shall be on duty while the premises are open."}],"stock_code":"D1"},{"id":3,"title":"Door register","effect":"duty","wording":[{"words":"The supervisors required by condition "},{"condition":2},{"words":" shall sign a register at the start of each shift."}],"stock_code":"D2"},{"id":4,"title":"Last entry","effect":"duty","hours":[{"days":["friday","saturday"],"from":4,"until":12}],"wording":[{"words":"No customer shall be admitted or readmitted."}],"stock_code":"D3"},{"id":5,"title":"Outdoor curfew","effect":"shut","area":3,"hours":[{"days":["monday","tuesday","wednesday","thursday","friday","saturday","sunday"],"from":88,"until":36}],"wording":[{"words":""}],"stock_code":"N1"},{"id":6,"title":"Furniture","effect":"duty","wording":[{"words":"When the "},{"area":3},{"words":" closes under condition "},{"condition":5},{"words":", its tables shall be stacked and chained."}]},{"id":7,"title":"Outdoor speakers","effect":{"ban":"recorded_music"},"area":3,"hours":[{"days":["monday","tuesday","wednesday","thursday","friday","saturday","sunday"],"from":80,"until":36}],"wording":[{"words":""}],"stock_code":"N2"},{"id":8,"title":"Cellar stairs","effect":{"limit":60},"area":2,"hours":[{"days":["friday","saturday"],"from":0,"until":8}],"wording":[]},{"id":9,"title":"Parapet","effect":"duty","area":3,"wording":[{"words":"No drinks shall be left on the parapet."}]}],"deleted":[],"next_id":10}},"date":"2027-01-08"}}