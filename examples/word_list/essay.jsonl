{"at":"2027-01-06T16:00:00.300Z","op":"insert","pos":0,"text":"I"}
{"at":"2027-01-06T16:00:00.600Z","op":"insert","pos":1,"text":"t"}
{"at":"2027-01-06T16:00:00.900Z","op":"insert","pos":2,"text":" "}
{"at":"2027-01-06T16:00:01.200Z","op":"insert","pos":3,"text":"w"}
{"at":"2027-01-06T16:00:01.500Z","op":"insert","pos":4,"text":"a"}
{"at":"2027-01-06T16:00:01.800Z","op":"insert","pos":5,"text":"s"}
{"at":"2027-01-06T16:00:02.100Z","op":"insert","pos":6,"text":" "}
{"at":"2027-01-06T16:00:02.400Z","op":"insert","pos":7,"text":"n"}
{"at":"2027-01-06T16:00:02.700Z","op":"insert","pos":8,"text":"e"}
{"at":"2027-01-06T16:00:03.000Z","op":"insert","pos":9,"text":"s"}
{"at":"2027-01-06T16:00:03.300Z","op":"insert","pos":10,"text":"e"}
{"at":"2027-01-06T16:00:03.600Z","op":"insert","pos":11,"text":"s"}
{"at":"2027-01-06T16:00:03.900Z","op":"insert","pos":12,"text":"a"}
{"at":"2027-01-06T16:00:04.200Z","op":"insert","pos":13,"text":"r"}
{"at":"2027-01-06T16:00:04.500Z","op":"insert","pos":14,"text":"y"}
{"at":"2027-01-06T16:00:04.800Z","op":"insert","pos":15,"text":" "}
{"at":"2027-01-06T16:00:05.100Z","op":"delete","pos":15,"text":" "}
{"at":"2027-01-06T16:00:05.400Z","op":"delete","pos":14,"text":"y"}
{"at":"2027-01-06T16:00:05.700Z","op":"delete","pos":13,"text":"r"}
{"at":"2027-01-06T16:00:06.000Z","op":"delete","pos":12,"text":"a"}
{"at":"2027-01-06T16:00:06.300Z","op":"delete","pos":11,"text":"s"}
{"at":"2027-01-06T16:00:06.600Z","op":"delete","pos":10,"text":"e"}
{"at":"2027-01-06T16:00:06.900Z","op":"delete","pos":9,"text":"s"}
{"at":"2027-01-06T16:00:07.200Z","op":"insert","pos":9,"text":"c"}
{"at":"2027-01-06T16:00:07.500Z","op":"insert","pos":10,"text":"e"}
{"at":"2027-01-06T16:00:07.800Z","op":"insert","pos":11,"text":"s"}
{"at":"2027-01-06T16:00:08.100Z","op":"insert","pos":12,"text":"a"}
{"at":"2027-01-06T16:00:08.400Z","op":"insert","pos":13,"text":"r"}
{"at":"2027-01-06T16:00:08.700Z","op":"insert","pos":14,"text":"y"}
{"at":"2027-01-06T16:00:09.000Z","op":"insert","pos":15,"text":" "}
{"at":"2027-01-06T16:00:09.300Z","op":"insert","pos":16,"text":"t"}
{"at":"2027-01-06T16:00:09.600Z","op":"insert","pos":17,"text":"o"}
{"at":"2027-01-06T16:00:09.900Z","op":"insert","pos":18,"text":" "}
{"at":"2027-01-06T16:00:10.200Z","op":"insert","pos":19,"text":"d"}
{"at":"2027-01-06T16:00:10.500Z","op":"insert","pos":20,"text":"i"}
{"at":"2027-01-06T16:00:10.800Z","op":"insert","pos":21,"text":"g"}
{"at":"2027-01-06T16:00:11.100Z","op":"insert","pos":22,"text":" "}
{"at":"2027-01-06T16:00:11.400Z","op":"insert","pos":23,"text":"f"}
{"at":"2027-01-06T16:00:11.700Z","op":"insert","pos":24,"text":"o"}
{"at":"2027-01-06T16:00:12.000Z","op":"insert","pos":25,"text":"r"}
{"at":"2027-01-06T16:00:12.300Z","op":"insert","pos":26,"text":" "}
{"at":"2027-01-06T16:00:12.600Z","op":"insert","pos":27,"text":"a"}
{"at":"2027-01-06T16:00:12.900Z","op":"insert","pos":28,"text":" "}
{"at":"2027-01-06T16:00:13.200Z","op":"insert","pos":29,"text":"f"}
{"at":"2027-01-06T16:00:13.500Z","op":"insert","pos":30,"text":"o"}
{"at":"2027-01-06T16:00:13.800Z","op":"insert","pos":31,"text":"s"}
{"at":"2027-01-06T16:00:14.100Z","op":"insert","pos":32,"text":"e"}
{"at":"2027-01-06T16:00:14.400Z","op":"insert","pos":33,"text":"l"}
{"at":"2027-01-06T16:00:14.700Z","op":"insert","pos":34,"text":" "}
{"at":"2027-01-06T16:00:15.000Z","op":"delete","pos":34,"text":" "}
{"at":"2027-01-06T16:00:15.300Z","op":"delete","pos":33,"text":"l"}
{"at":"2027-01-06T16:00:15.600Z","op":"delete","pos":32,"text":"e"}
{"at":"2027-01-06T16:00:15.900Z","op":"insert","pos":32,"text":"s"}
{"at":"2027-01-06T16:00:16.200Z","op":"insert","pos":33,"text":"e"}
{"at":"2027-01-06T16:00:16.500Z","op":"insert","pos":34,"text":"l"}
{"at":"2027-01-06T16:00:16.800Z","op":"insert","pos":35,"text":"."}
{"op":"final","text":"It was necesary to dig for a fossel."}
