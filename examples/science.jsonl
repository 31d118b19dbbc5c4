{"at":"2027-01-07T16:00:00.300Z","op":"insert","pos":0,"text":"I"}
{"at":"2027-01-07T16:00:00.600Z","op":"insert","pos":1,"text":" "}
{"at":"2027-01-07T16:00:00.900Z","op":"insert","pos":2,"text":"l"}
{"at":"2027-01-07T16:00:01.200Z","op":"insert","pos":3,"text":"i"}
{"at":"2027-01-07T16:00:01.500Z","op":"insert","pos":4,"text":"k"}
{"at":"2027-01-07T16:00:01.800Z","op":"insert","pos":5,"text":"e"}
{"at":"2027-01-07T16:00:02.100Z","op":"insert","pos":6,"text":" "}
{"at":"2027-01-07T16:00:02.400Z","op":"insert","pos":7,"text":"s"}
{"at":"2027-01-07T16:00:02.700Z","op":"insert","pos":8,"text":"c"}
{"at":"2027-01-07T16:00:03.000Z","op":"insert","pos":9,"text":"i"}
{"at":"2027-01-07T16:00:03.300Z","op":"insert","pos":10,"text":"e"}
{"at":"2027-01-07T16:00:03.600Z","op":"insert","pos":11,"text":"n"}
{"at":"2027-01-07T16:00:03.900Z","op":"insert","pos":12,"text":"c"}
{"at":"2027-01-07T16:00:04.200Z","op":"insert","pos":13,"text":"e"}
{"at":"2027-01-07T16:00:04.500Z","op":"insert","pos":14,"text":" "}
{"at":"2027-01-07T16:00:04.800Z","op":"insert","pos":15,"text":"b"}
{"at":"2027-01-07T16:00:05.100Z","op":"insert","pos":16,"text":"e"}
{"at":"2027-01-07T16:00:05.400Z","op":"insert","pos":17,"text":"c"}
{"at":"2027-01-07T16:00:05.700Z","op":"insert","pos":18,"text":"a"}
{"at":"2027-01-07T16:00:06.000Z","op":"insert","pos":19,"text":"u"}
{"at":"2027-01-07T16:00:06.300Z","op":"insert","pos":20,"text":"s"}
{"at":"2027-01-07T16:00:06.600Z","op":"insert","pos":21,"text":"e"}
{"at":"2027-01-07T16:00:06.900Z","op":"insert","pos":22,"text":" "}
{"at":"2027-01-07T16:00:07.200Z","op":"insert","pos":23,"text":"w"}
{"at":"2027-01-07T16:00:07.500Z","op":"insert","pos":24,"text":"e"}
{"at":"2027-01-07T16:00:07.800Z","op":"insert","pos":25,"text":" "}
{"at":"2027-01-07T16:00:08.100Z","op":"insert","pos":26,"text":"d"}
{"at":"2027-01-07T16:00:08.400Z","op":"insert","pos":27,"text":"o"}
{"at":"2027-01-07T16:00:08.700Z","op":"insert","pos":28,"text":" "}
{"at":"2027-01-07T16:00:09.000Z","op":"insert","pos":29,"text":"e"}
{"at":"2027-01-07T16:00:09.300Z","op":"insert","pos":30,"text":"x"}
{"at":"2027-01-07T16:00:09.600Z","op":"insert","pos":31,"text":"p"}
{"at":"2027-01-07T16:00:09.900Z","op":"insert","pos":32,"text":"e"}
{"at":"2027-01-07T16:00:10.200Z","op":"insert","pos":33,"text":"r"}
{"at":"2027-01-07T16:00:10.500Z","op":"insert","pos":34,"text":"i"}
{"at":"2027-01-07T16:00:10.800Z","op":"insert","pos":35,"text":"m"}
{"at":"2027-01-07T16:00:11.100Z","op":"insert","pos":36,"text":"e"}
{"at":"2027-01-07T16:00:11.400Z","op":"insert","pos":37,"text":"n"}
{"at":"2027-01-07T16:00:11.700Z","op":"insert","pos":38,"text":"t"}
{"at":"2027-01-07T16:00:12.000Z","op":"insert","pos":39,"text":"s"}
{"at":"2027-01-07T16:00:12.300Z","op":"insert","pos":40,"text":"."}
{"at":"2027-01-07T16:00:12.600Z","op":"insert","pos":41,"text":" "}
{"at":"2027-01-07T16:00:12.900Z","op":"insert","pos":42,"text":"I"}
{"at":"2027-01-07T16:00:13.200Z","op":"insert","pos":43,"text":" "}
{"at":"2027-01-07T16:00:13.500Z","op":"insert","pos":44,"text":"b"}
{"at":"2027-01-07T16:00:13.800Z","op":"insert","pos":45,"text":"e"}
{"at":"2027-01-07T16:00:14.100Z","op":"insert","pos":46,"text":"l"}
{"at":"2027-01-07T16:00:14.400Z","op":"insert","pos":47,"text":"e"}
{"at":"2027-01-07T16:00:14.700Z","op":"insert","pos":48,"text":"i"}
{"at":"2027-01-07T16:00:15.000Z","op":"insert","pos":49,"text":"v"}
{"at":"2027-01-07T16:00:15.300Z","op":"insert","pos":50,"text":"e"}
{"at":"2027-01-07T16:00:15.600Z","op":"delete","pos":50,"text":"e"}
{"at":"2027-01-07T16:00:15.900Z","op":"delete","pos":49,"text":"v"}
{"at":"2027-01-07T16:00:16.200Z","op":"delete","pos":48,"text":"i"}
{"at":"2027-01-07T16:00:16.500Z","op":"delete","pos":47,"text":"e"}
{"at":"2027-01-07T16:00:16.800Z","op":"insert","pos":47,"text":"i"}
{"at":"2027-01-07T16:00:17.100Z","op":"insert","pos":48,"text":"e"}
{"at":"2027-01-07T16:00:17.400Z","op":"insert","pos":49,"text":"v"}
{"at":"2027-01-07T16:00:17.700Z","op":"insert","pos":50,"text":"e"}
{"at":"2027-01-07T16:00:18.000Z","op":"insert","pos":51,"text":" "}
{"at":"2027-01-07T16:00:18.300Z","op":"insert","pos":52,"text":"i"}
{"at":"2027-01-07T16:00:18.600Z","op":"insert","pos":53,"text":"t"}
{"at":"2027-01-07T16:00:18.900Z","op":"insert","pos":54,"text":" "}
{"at":"2027-01-07T16:00:19.200Z","op":"insert","pos":55,"text":"i"}
{"at":"2027-01-07T16:00:19.500Z","op":"insert","pos":56,"text":"s"}
{"at":"2027-01-07T16:00:19.800Z","op":"insert","pos":57,"text":" "}
{"at":"2027-01-07T16:00:20.100Z","op":"insert","pos":58,"text":"f"}
{"at":"2027-01-07T16:00:20.400Z","op":"insert","pos":59,"text":"u"}
{"at":"2027-01-07T16:00:20.700Z","op":"insert","pos":60,"text":"n"}
{"at":"2027-01-07T16:00:21.000Z","op":"insert","pos":61,"text":" "}
{"at":"2027-01-07T16:00:21.300Z","op":"insert","pos":62,"text":"b"}
{"at":"2027-01-07T16:00:21.600Z","op":"insert","pos":63,"text":"e"}
{"at":"2027-01-07T16:00:21.900Z","op":"insert","pos":64,"text":"c"}
{"at":"2027-01-07T16:00:22.200Z","op":"insert","pos":65,"text":"a"}
{"at":"2027-01-07T16:00:22.500Z","op":"insert","pos":66,"text":"u"}
{"at":"2027-01-07T16:00:22.800Z","op":"insert","pos":67,"text":"s"}
{"at":"2027-01-07T16:00:23.100Z","op":"insert","pos":68,"text":"e"}
{"at":"2027-01-07T16:00:23.400Z","op":"insert","pos":69,"text":" "}
{"at":"2027-01-07T16:00:23.700Z","op":"insert","pos":70,"text":"w"}
{"at":"2027-01-07T16:00:24.000Z","op":"insert","pos":71,"text":"e"}
{"at":"2027-01-07T16:00:24.300Z","op":"insert","pos":72,"text":" "}
{"at":"2027-01-07T16:00:24.600Z","op":"insert","pos":73,"text":"w"}
{"at":"2027-01-07T16:00:24.900Z","op":"insert","pos":74,"text":"r"}
{"at":"2027-01-07T16:00:25.200Z","op":"insert","pos":75,"text":"o"}
{"at":"2027-01-07T16:00:25.500Z","op":"insert","pos":76,"text":"k"}
{"at":"2027-01-07T16:00:25.800Z","op":"delete","pos":76,"text":"k"}
{"at":"2027-01-07T16:00:26.100Z","op":"delete","pos":75,"text":"o"}
{"at":"2027-01-07T16:00:26.400Z","op":"delete","pos":74,"text":"r"}
{"at":"2027-01-07T16:00:26.700Z","op":"insert","pos":74,"text":"o"}
{"at":"2027-01-07T16:00:27.000Z","op":"insert","pos":75,"text":"r"}
{"at":"2027-01-07T16:00:27.300Z","op":"insert","pos":76,"text":"k"}
{"at":"2027-01-07T16:00:27.600Z","op":"insert","pos":77,"text":" "}
{"at":"2027-01-07T16:00:27.900Z","op":"insert","pos":78,"text":"i"}
{"at":"2027-01-07T16:00:28.200Z","op":"insert","pos":79,"text":"n"}
{"at":"2027-01-07T16:00:28.500Z","op":"insert","pos":80,"text":" "}
{"at":"2027-01-07T16:00:28.800Z","op":"insert","pos":81,"text":"s"}
{"at":"2027-01-07T16:00:29.100Z","op":"insert","pos":82,"text":"e"}
{"at":"2027-01-07T16:00:29.400Z","op":"insert","pos":83,"text":"p"}
{"at":"2027-01-07T16:00:33.700Z","op":"insert","pos":84,"text":"e"}
{"at":"2027-01-07T16:00:34.000Z","op":"insert","pos":85,"text":"r"}
{"at":"2027-01-07T16:00:34.300Z","op":"insert","pos":86,"text":"a"}
{"at":"2027-01-07T16:00:34.600Z","op":"insert","pos":87,"text":"t"}
{"at":"2027-01-07T16:00:34.900Z","op":"insert","pos":88,"text":"e"}
{"at":"2027-01-07T16:00:35.200Z","op":"insert","pos":89,"text":" "}
{"at":"2027-01-07T16:00:35.500Z","op":"insert","pos":90,"text":"g"}
{"at":"2027-01-07T16:00:35.800Z","op":"insert","pos":91,"text":"r"}
{"at":"2027-01-07T16:00:36.100Z","op":"insert","pos":92,"text":"o"}
{"at":"2027-01-07T16:00:36.400Z","op":"insert","pos":93,"text":"u"}
{"at":"2027-01-07T16:00:36.700Z","op":"insert","pos":94,"text":"p"}
{"at":"2027-01-07T16:00:37.000Z","op":"insert","pos":95,"text":"s"}
{"at":"2027-01-07T16:00:37.300Z","op":"insert","pos":96,"text":","}
{"at":"2027-01-07T16:00:37.600Z","op":"insert","pos":97,"text":" "}
{"at":"2027-01-07T16:00:37.900Z","op":"insert","pos":98,"text":"a"}
{"at":"2027-01-07T16:00:38.200Z","op":"insert","pos":99,"text":"n"}
{"at":"2027-01-07T16:00:38.500Z","op":"insert","pos":100,"text":"d"}
{"at":"2027-01-07T16:00:38.800Z","op":"insert","pos":101,"text":" "}
{"at":"2027-01-07T16:00:39.100Z","op":"insert","pos":102,"text":"b"}
{"at":"2027-01-07T16:00:39.400Z","op":"insert","pos":103,"text":"e"}
{"at":"2027-01-07T16:00:39.700Z","op":"insert","pos":104,"text":"c"}
{"at":"2027-01-07T16:00:40.000Z","op":"insert","pos":105,"text":"a"}
{"at":"2027-01-07T16:00:40.300Z","op":"insert","pos":106,"text":"u"}
{"at":"2027-01-07T16:00:40.600Z","op":"insert","pos":107,"text":"s"}
{"at":"2027-01-07T16:00:40.900Z","op":"insert","pos":108,"text":"e"}
{"at":"2027-01-07T16:00:41.200Z","op":"insert","pos":109,"text":" "}
{"at":"2027-01-07T16:00:41.500Z","op":"insert","pos":110,"text":"i"}
{"at":"2027-01-07T16:00:41.800Z","op":"insert","pos":111,"text":"t"}
{"at":"2027-01-07T16:00:42.100Z","op":"insert","pos":112,"text":" "}
{"at":"2027-01-07T16:00:42.400Z","op":"insert","pos":113,"text":"i"}
{"at":"2027-01-07T16:00:42.700Z","op":"insert","pos":114,"text":"s"}
{"at":"2027-01-07T16:00:43.000Z","op":"insert","pos":115,"text":" "}
{"at":"2027-01-07T16:00:43.300Z","op":"insert","pos":116,"text":"n"}
{"at":"2027-01-07T16:00:43.600Z","op":"insert","pos":117,"text":"e"}
{"at":"2027-01-07T16:00:43.900Z","op":"insert","pos":118,"text":"v"}
{"at":"2027-01-07T16:00:44.200Z","op":"insert","pos":119,"text":"e"}
{"at":"2027-01-07T16:00:44.500Z","op":"insert","pos":120,"text":"r"}
{"at":"2027-01-07T16:00:44.800Z","op":"insert","pos":121,"text":" "}
{"at":"2027-01-07T16:00:45.100Z","op":"insert","pos":122,"text":"d"}
{"at":"2027-01-07T16:00:45.400Z","op":"insert","pos":123,"text":"u"}
{"at":"2027-01-07T16:00:45.700Z","op":"insert","pos":124,"text":"l"}
{"at":"2027-01-07T16:00:46.000Z","op":"insert","pos":125,"text":"l"}
{"at":"2027-01-07T16:00:46.300Z","op":"insert","pos":126,"text":"."}
{"at":"2027-01-07T16:00:46.600Z","op":"flag","pos":81,"text":"seperate"}
{"at":"2027-01-07T16:00:46.900Z","op":"suggestion","pos":81,"was":"seperate","text":"separate"}
{"op":"final","text":"I like science because we do experiments. I believe it is fun because we work in separate groups, and because it is never dull."}
