{"at":"2027-01-04T16:00:00.300Z","op":"insert","pos":0,"text":"O"}
{"at":"2027-01-04T16:00:00.600Z","op":"insert","pos":1,"text":"n"}
{"at":"2027-01-04T16:00:00.900Z","op":"insert","pos":2,"text":" "}
{"at":"2027-01-04T16:00:01.200Z","op":"insert","pos":3,"text":"S"}
{"at":"2027-01-04T16:00:01.500Z","op":"insert","pos":4,"text":"a"}
{"at":"2027-01-04T16:00:01.800Z","op":"insert","pos":5,"text":"t"}
{"at":"2027-01-04T16:00:02.100Z","op":"insert","pos":6,"text":"u"}
{"at":"2027-01-04T16:00:02.400Z","op":"insert","pos":7,"text":"r"}
{"at":"2027-01-04T16:00:02.700Z","op":"insert","pos":8,"text":"d"}
{"at":"2027-01-04T16:00:03.000Z","op":"insert","pos":9,"text":"a"}
{"at":"2027-01-04T16:00:03.300Z","op":"insert","pos":10,"text":"y"}
{"at":"2027-01-04T16:00:03.600Z","op":"insert","pos":11,"text":" "}
{"at":"2027-01-04T16:00:03.900Z","op":"insert","pos":12,"text":"I"}
{"at":"2027-01-04T16:00:04.200Z","op":"insert","pos":13,"text":" "}
{"at":"2027-01-04T16:00:04.500Z","op":"insert","pos":14,"text":"w"}
{"at":"2027-01-04T16:00:04.800Z","op":"insert","pos":15,"text":"e"}
{"at":"2027-01-04T16:00:05.100Z","op":"insert","pos":16,"text":"n"}
{"at":"2027-01-04T16:00:05.400Z","op":"insert","pos":17,"text":"t"}
{"at":"2027-01-04T16:00:05.700Z","op":"insert","pos":18,"text":" "}
{"at":"2027-01-04T16:00:06.000Z","op":"insert","pos":19,"text":"t"}
{"at":"2027-01-04T16:00:06.300Z","op":"insert","pos":20,"text":"o"}
{"at":"2027-01-04T16:00:06.600Z","op":"insert","pos":21,"text":" "}
{"at":"2027-01-04T16:00:06.900Z","op":"insert","pos":22,"text":"t"}
{"at":"2027-01-04T16:00:07.200Z","op":"insert","pos":23,"text":"e"}
{"at":"2027-01-04T16:00:07.500Z","op":"insert","pos":24,"text":"h"}
{"at":"2027-01-04T16:00:07.800Z","op":"delete","pos":24,"text":"h"}
{"at":"2027-01-04T16:00:08.100Z","op":"delete","pos":23,"text":"e"}
{"at":"2027-01-04T16:00:08.400Z","op":"insert","pos":23,"text":"h"}
{"at":"2027-01-04T16:00:08.700Z","op":"insert","pos":24,"text":"e"}
{"at":"2027-01-04T16:00:09.000Z","op":"insert","pos":25,"text":" "}
{"at":"2027-01-04T16:00:09.300Z","op":"insert","pos":26,"text":"s"}
{"at":"2027-01-04T16:00:09.600Z","op":"insert","pos":27,"text":"e"}
{"at":"2027-01-04T16:00:09.900Z","op":"insert","pos":28,"text":"a"}
{"at":"2027-01-04T16:00:10.200Z","op":"insert","pos":29,"text":" "}
{"at":"2027-01-04T16:00:10.500Z","op":"insert","pos":30,"text":"w"}
{"at":"2027-01-04T16:00:10.800Z","op":"insert","pos":31,"text":"i"}
{"at":"2027-01-04T16:00:11.100Z","op":"insert","pos":32,"text":"t"}
{"at":"2027-01-04T16:00:11.400Z","op":"insert","pos":33,"text":"h"}
{"at":"2027-01-04T16:00:11.700Z","op":"insert","pos":34,"text":" "}
{"at":"2027-01-04T16:00:12.000Z","op":"insert","pos":35,"text":"m"}
{"at":"2027-01-04T16:00:12.300Z","op":"insert","pos":36,"text":"y"}
{"at":"2027-01-04T16:00:12.600Z","op":"insert","pos":37,"text":" "}
{"at":"2027-01-04T16:00:12.900Z","op":"insert","pos":38,"text":"f"}
{"at":"2027-01-04T16:00:13.200Z","op":"insert","pos":39,"text":"r"}
{"at":"2027-01-04T16:00:13.500Z","op":"insert","pos":40,"text":"e"}
{"at":"2027-01-04T16:00:13.800Z","op":"insert","pos":41,"text":"n"}
{"at":"2027-01-04T16:00:14.100Z","op":"insert","pos":42,"text":"d"}
{"at":"2027-01-04T16:00:14.400Z","op":"insert","pos":43,"text":"."}
{"at":"2027-01-04T16:00:14.700Z","op":"insert","pos":44,"text":" "}
{"at":"2027-01-04T16:00:15.000Z","op":"insert","pos":45,"text":"W"}
{"at":"2027-01-04T16:00:15.300Z","op":"insert","pos":46,"text":"e"}
{"at":"2027-01-04T16:00:15.600Z","op":"insert","pos":47,"text":" "}
{"at":"2027-01-04T16:00:15.900Z","op":"insert","pos":48,"text":"l"}
{"at":"2027-01-04T16:00:16.200Z","op":"insert","pos":49,"text":"e"}
{"at":"2027-01-04T16:00:16.500Z","op":"insert","pos":50,"text":"f"}
{"at":"2027-01-04T16:00:16.800Z","op":"insert","pos":51,"text":"t"}
{"at":"2027-01-04T16:00:17.100Z","op":"insert","pos":52,"text":" "}
{"at":"2027-01-04T16:00:17.400Z","op":"insert","pos":53,"text":"e"}
{"at":"2027-01-04T16:00:17.700Z","op":"insert","pos":54,"text":"a"}
{"at":"2027-01-04T16:00:18.000Z","op":"insert","pos":55,"text":"r"}
{"at":"2027-01-04T16:00:18.300Z","op":"insert","pos":56,"text":"l"}
{"at":"2027-01-04T16:00:18.600Z","op":"insert","pos":57,"text":"y"}
{"at":"2027-01-04T16:00:18.900Z","op":"insert","pos":58,"text":" "}
{"at":"2027-01-04T16:00:19.200Z","op":"insert","pos":59,"text":"b"}
{"at":"2027-01-04T16:00:19.500Z","op":"insert","pos":60,"text":"e"}
{"at":"2027-01-04T16:00:19.800Z","op":"insert","pos":61,"text":"c"}
{"at":"2027-01-04T16:00:20.100Z","op":"insert","pos":62,"text":"o"}
{"at":"2027-01-04T16:00:20.400Z","op":"insert","pos":63,"text":"s"}
{"at":"2027-01-04T16:00:24.700Z","op":"delete","pos":63,"text":"s"}
{"at":"2027-01-04T16:00:25.000Z","op":"delete","pos":62,"text":"o"}
{"at":"2027-01-04T16:00:25.300Z","op":"insert","pos":62,"text":"a"}
{"at":"2027-01-04T16:00:25.600Z","op":"insert","pos":63,"text":"u"}
{"at":"2027-01-04T16:00:25.900Z","op":"insert","pos":64,"text":"s"}
{"at":"2027-01-04T16:00:26.200Z","op":"insert","pos":65,"text":"e"}
{"at":"2027-01-04T16:00:26.500Z","op":"insert","pos":66,"text":" "}
{"at":"2027-01-04T16:00:26.800Z","op":"insert","pos":67,"text":"o"}
{"at":"2027-01-04T16:00:27.100Z","op":"insert","pos":68,"text":"f"}
{"at":"2027-01-04T16:00:27.400Z","op":"insert","pos":69,"text":" "}
{"at":"2027-01-04T16:00:27.700Z","op":"insert","pos":70,"text":"t"}
{"at":"2027-01-04T16:00:28.000Z","op":"insert","pos":71,"text":"h"}
{"at":"2027-01-04T16:00:28.300Z","op":"insert","pos":72,"text":"e"}
{"at":"2027-01-04T16:00:28.600Z","op":"insert","pos":73,"text":" "}
{"at":"2027-01-04T16:00:28.900Z","op":"insert","pos":74,"text":"t"}
{"at":"2027-01-04T16:00:29.200Z","op":"insert","pos":75,"text":"r"}
{"at":"2027-01-04T16:00:29.500Z","op":"insert","pos":76,"text":"a"}
{"at":"2027-01-04T16:00:29.800Z","op":"insert","pos":77,"text":"f"}
{"at":"2027-01-04T16:00:30.100Z","op":"insert","pos":78,"text":"f"}
{"at":"2027-01-04T16:00:30.400Z","op":"insert","pos":79,"text":"i"}
{"at":"2027-01-04T16:00:30.700Z","op":"insert","pos":80,"text":"c"}
{"at":"2027-01-04T16:00:31.000Z","op":"insert","pos":81,"text":"."}
{"at":"2027-01-04T16:00:31.300Z","op":"insert","pos":82,"text":" "}
{"at":"2027-01-04T16:00:31.600Z","op":"insert","pos":83,"text":"T"}
{"at":"2027-01-04T16:00:31.900Z","op":"insert","pos":84,"text":"h"}
{"at":"2027-01-04T16:00:32.200Z","op":"insert","pos":85,"text":"e"}
{"at":"2027-01-04T16:00:32.500Z","op":"insert","pos":86,"text":" "}
{"at":"2027-01-04T16:00:32.800Z","op":"insert","pos":87,"text":"w"}
{"at":"2027-01-04T16:00:33.100Z","op":"insert","pos":88,"text":"a"}
{"at":"2027-01-04T16:00:33.400Z","op":"insert","pos":89,"text":"v"}
{"at":"2027-01-04T16:00:33.700Z","op":"insert","pos":90,"text":"e"}
{"at":"2027-01-04T16:00:34.000Z","op":"insert","pos":91,"text":"s"}
{"at":"2027-01-04T16:00:34.300Z","op":"insert","pos":92,"text":" "}
{"at":"2027-01-04T16:00:34.600Z","op":"insert","pos":93,"text":"w"}
{"at":"2027-01-04T16:00:34.900Z","op":"insert","pos":94,"text":"e"}
{"at":"2027-01-04T16:00:35.200Z","op":"insert","pos":95,"text":"r"}
{"at":"2027-01-04T16:00:35.500Z","op":"insert","pos":96,"text":"e"}
{"at":"2027-01-04T16:00:35.800Z","op":"insert","pos":97,"text":" "}
{"at":"2027-01-04T16:00:36.100Z","op":"insert","pos":98,"text":"e"}
{"at":"2027-01-04T16:00:36.400Z","op":"insert","pos":99,"text":"n"}
{"at":"2027-01-04T16:00:36.700Z","op":"insert","pos":100,"text":"o"}
{"at":"2027-01-04T16:00:37.000Z","op":"insert","pos":101,"text":"r"}
{"at":"2027-01-04T16:00:41.300Z","op":"insert","pos":102,"text":"m"}
{"at":"2027-01-04T16:00:41.600Z","op":"insert","pos":103,"text":"u"}
{"at":"2027-01-04T16:00:41.900Z","op":"insert","pos":104,"text":"s"}
{"at":"2027-01-04T16:00:42.200Z","op":"insert","pos":105,"text":" "}
{"at":"2027-01-04T16:00:42.500Z","op":"flag","pos":98,"text":"enormus"}
{"at":"2027-01-04T16:00:46.800Z","op":"delete","pos":105,"text":" "}
{"at":"2027-01-04T16:00:47.100Z","op":"delete","pos":104,"text":"s"}
{"at":"2027-01-04T16:00:47.400Z","op":"delete","pos":103,"text":"u"}
{"at":"2027-01-04T16:00:51.700Z","op":"insert","pos":103,"text":"o"}
{"at":"2027-01-04T16:00:52.000Z","op":"insert","pos":104,"text":"s"}
{"at":"2027-01-04T16:00:56.300Z","op":"delete","pos":104,"text":"s"}
{"at":"2027-01-04T16:00:56.600Z","op":"delete","pos":103,"text":"o"}
{"at":"2027-01-04T16:00:56.900Z","op":"delete","pos":102,"text":"m"}
{"at":"2027-01-04T16:00:57.200Z","op":"delete","pos":101,"text":"r"}
{"at":"2027-01-04T16:00:57.500Z","op":"delete","pos":100,"text":"o"}
{"at":"2027-01-04T16:00:57.800Z","op":"delete","pos":99,"text":"n"}
{"at":"2027-01-04T16:00:58.100Z","op":"delete","pos":98,"text":"e"}
{"at":"2027-01-04T16:00:58.400Z","op":"insert","pos":98,"text":"v"}
{"at":"2027-01-04T16:00:58.700Z","op":"insert","pos":99,"text":"e"}
{"at":"2027-01-04T16:00:59.000Z","op":"insert","pos":100,"text":"r"}
{"at":"2027-01-04T16:00:59.300Z","op":"insert","pos":101,"text":"y"}
{"at":"2027-01-04T16:00:59.600Z","op":"insert","pos":102,"text":" "}
{"at":"2027-01-04T16:00:59.900Z","op":"insert","pos":103,"text":"b"}
{"at":"2027-01-04T16:01:00.200Z","op":"insert","pos":104,"text":"i"}
{"at":"2027-01-04T16:01:00.500Z","op":"insert","pos":105,"text":"g"}
{"at":"2027-01-04T16:01:00.800Z","op":"insert","pos":106,"text":" "}
{"at":"2027-01-04T16:01:01.100Z","op":"insert","pos":107,"text":"a"}
{"at":"2027-01-04T16:01:01.400Z","op":"insert","pos":108,"text":"n"}
{"at":"2027-01-04T16:01:01.700Z","op":"insert","pos":109,"text":"d"}
{"at":"2027-01-04T16:01:02.000Z","op":"insert","pos":110,"text":" "}
{"at":"2027-01-04T16:01:02.300Z","op":"insert","pos":111,"text":"t"}
{"at":"2027-01-04T16:01:02.600Z","op":"insert","pos":112,"text":"h"}
{"at":"2027-01-04T16:01:02.900Z","op":"insert","pos":113,"text":"e"}
{"at":"2027-01-04T16:01:03.200Z","op":"insert","pos":114,"text":" "}
{"at":"2027-01-04T16:01:03.500Z","op":"insert","pos":115,"text":"s"}
{"at":"2027-01-04T16:01:03.800Z","op":"insert","pos":116,"text":"k"}
{"at":"2027-01-04T16:01:04.100Z","op":"insert","pos":117,"text":"y"}
{"at":"2027-01-04T16:01:04.400Z","op":"insert","pos":118,"text":" "}
{"at":"2027-01-04T16:01:04.700Z","op":"insert","pos":119,"text":"w"}
{"at":"2027-01-04T16:01:05.000Z","op":"insert","pos":120,"text":"a"}
{"at":"2027-01-04T16:01:05.300Z","op":"insert","pos":121,"text":"s"}
{"at":"2027-01-04T16:01:05.600Z","op":"insert","pos":122,"text":" "}
{"at":"2027-01-04T16:01:05.900Z","op":"insert","pos":123,"text":"b"}
{"at":"2027-01-04T16:01:06.200Z","op":"insert","pos":124,"text":"e"}
{"at":"2027-01-04T16:01:06.500Z","op":"insert","pos":125,"text":"u"}
{"at":"2027-01-04T16:01:06.800Z","op":"delete","pos":125,"text":"u"}
{"at":"2027-01-04T16:01:07.100Z","op":"delete","pos":124,"text":"e"}
{"at":"2027-01-04T16:01:11.400Z","op":"insert","pos":124,"text":"u"}
{"at":"2027-01-04T16:01:11.700Z","op":"insert","pos":125,"text":"e"}
{"at":"2027-01-04T16:01:12.000Z","op":"insert","pos":126,"text":"t"}
{"at":"2027-01-04T16:01:12.300Z","op":"delete","pos":126,"text":"t"}
{"at":"2027-01-04T16:01:12.600Z","op":"delete","pos":125,"text":"e"}
{"at":"2027-01-04T16:01:12.900Z","op":"delete","pos":124,"text":"u"}
{"at":"2027-01-04T16:01:17.200Z","op":"insert","pos":124,"text":"e"}
{"at":"2027-01-04T16:01:17.500Z","op":"insert","pos":125,"text":"u"}
{"at":"2027-01-04T16:01:17.800Z","op":"insert","pos":126,"text":"t"}
{"at":"2027-01-04T16:01:18.100Z","op":"insert","pos":127,"text":"i"}
{"at":"2027-01-04T16:01:18.400Z","op":"insert","pos":128,"text":"f"}
{"at":"2027-01-04T16:01:22.700Z","op":"delete","pos":128,"text":"f"}
{"at":"2027-01-04T16:01:23.000Z","op":"delete","pos":127,"text":"i"}
{"at":"2027-01-04T16:01:23.300Z","op":"delete","pos":126,"text":"t"}
{"at":"2027-01-04T16:01:23.600Z","op":"delete","pos":125,"text":"u"}
{"at":"2027-01-04T16:01:23.900Z","op":"delete","pos":124,"text":"e"}
{"at":"2027-01-04T16:01:24.200Z","op":"delete","pos":123,"text":"b"}
{"at":"2027-01-04T16:01:24.500Z","op":"insert","pos":123,"text":"n"}
{"at":"2027-01-04T16:01:24.800Z","op":"insert","pos":124,"text":"i"}
{"at":"2027-01-04T16:01:25.100Z","op":"insert","pos":125,"text":"c"}
{"at":"2027-01-04T16:01:25.400Z","op":"insert","pos":126,"text":"e"}
{"at":"2027-01-04T16:01:25.700Z","op":"insert","pos":127,"text":"."}
{"at":"2027-01-04T16:01:26.000Z","op":"insert","pos":128,"text":" "}
{"at":"2027-01-04T16:01:26.300Z","op":"insert","pos":129,"text":"T"}
{"at":"2027-01-04T16:01:26.600Z","op":"insert","pos":130,"text":"h"}
{"at":"2027-01-04T16:01:26.900Z","op":"insert","pos":131,"text":"e"}
{"at":"2027-01-04T16:01:27.200Z","op":"insert","pos":132,"text":"i"}
{"at":"2027-01-04T16:01:27.500Z","op":"insert","pos":133,"text":"r"}
{"at":"2027-01-04T16:01:27.800Z","op":"insert","pos":134,"text":" "}
{"at":"2027-01-04T16:01:28.100Z","op":"insert","pos":135,"text":"w"}
{"at":"2027-01-04T16:01:28.400Z","op":"insert","pos":136,"text":"a"}
{"at":"2027-01-04T16:01:28.700Z","op":"insert","pos":137,"text":"s"}
{"at":"2027-01-04T16:01:29.000Z","op":"insert","pos":138,"text":" "}
{"at":"2027-01-04T16:01:29.300Z","op":"insert","pos":139,"text":"a"}
{"at":"2027-01-04T16:01:29.600Z","op":"insert","pos":140,"text":" "}
{"at":"2027-01-04T16:01:29.900Z","op":"insert","pos":141,"text":"r"}
{"at":"2027-01-04T16:01:30.200Z","op":"insert","pos":142,"text":"e"}
{"at":"2027-01-04T16:01:30.500Z","op":"insert","pos":143,"text":"s"}
{"at":"2027-01-04T16:01:30.800Z","op":"insert","pos":144,"text":"t"}
{"at":"2027-01-04T16:01:31.100Z","op":"insert","pos":145,"text":"u"}
{"at":"2027-01-04T16:01:31.400Z","op":"insert","pos":146,"text":"r"}
{"at":"2027-01-04T16:01:31.700Z","op":"insert","pos":147,"text":"a"}
{"at":"2027-01-04T16:01:32.000Z","op":"insert","pos":148,"text":"n"}
{"at":"2027-01-04T16:01:32.300Z","op":"insert","pos":149,"text":"t"}
{"at":"2027-01-04T16:01:32.600Z","op":"insert","pos":150,"text":" "}
{"at":"2027-01-04T16:01:32.900Z","op":"insert","pos":151,"text":"b"}
{"at":"2027-01-04T16:01:33.200Z","op":"insert","pos":152,"text":"y"}
{"at":"2027-01-04T16:01:33.500Z","op":"insert","pos":153,"text":" "}
{"at":"2027-01-04T16:01:33.800Z","op":"insert","pos":154,"text":"t"}
{"at":"2027-01-04T16:01:34.100Z","op":"insert","pos":155,"text":"h"}
{"at":"2027-01-04T16:01:34.400Z","op":"insert","pos":156,"text":"e"}
{"at":"2027-01-04T16:01:34.700Z","op":"insert","pos":157,"text":" "}
{"at":"2027-01-04T16:01:35.000Z","op":"insert","pos":158,"text":"p"}
{"at":"2027-01-04T16:01:35.300Z","op":"insert","pos":159,"text":"e"}
{"at":"2027-01-04T16:01:35.600Z","op":"insert","pos":160,"text":"e"}
{"at":"2027-01-04T16:01:35.900Z","op":"insert","pos":161,"text":"r"}
{"at":"2027-01-04T16:01:36.200Z","op":"insert","pos":162,"text":"."}
{"at":"2027-01-04T16:01:36.500Z","op":"delete","pos":129,"text":"Their was a resturant by the peer."}
{"at":"2027-01-04T16:01:36.800Z","op":"insert","pos":129,"text":"A"}
{"at":"2027-01-04T16:01:37.100Z","op":"insert","pos":130,"text":" "}
{"at":"2027-01-04T16:01:37.400Z","op":"insert","pos":131,"text":"c"}
{"at":"2027-01-04T16:01:37.700Z","op":"insert","pos":132,"text":"o"}
{"at":"2027-01-04T16:01:38.000Z","op":"insert","pos":133,"text":"a"}
{"at":"2027-01-04T16:01:38.300Z","op":"insert","pos":134,"text":"t"}
{"at":"2027-01-04T16:01:38.600Z","op":"insert","pos":135,"text":" "}
{"at":"2027-01-04T16:01:38.900Z","op":"insert","pos":136,"text":"w"}
{"at":"2027-01-04T16:01:39.200Z","op":"insert","pos":137,"text":"a"}
{"at":"2027-01-04T16:01:39.500Z","op":"insert","pos":138,"text":"s"}
{"at":"2027-01-04T16:01:39.800Z","op":"insert","pos":139,"text":" "}
{"at":"2027-01-04T16:01:40.100Z","op":"insert","pos":140,"text":"n"}
{"at":"2027-01-04T16:01:40.400Z","op":"insert","pos":141,"text":"e"}
{"at":"2027-01-04T16:01:40.700Z","op":"insert","pos":142,"text":"s"}
{"at":"2027-01-04T16:01:45.000Z","op":"insert","pos":143,"text":"e"}
{"at":"2027-01-04T16:01:45.300Z","op":"insert","pos":144,"text":"s"}
{"at":"2027-01-04T16:01:45.600Z","op":"insert","pos":145,"text":"a"}
{"at":"2027-01-04T16:01:45.900Z","op":"insert","pos":146,"text":"r"}
{"at":"2027-01-04T16:01:46.200Z","op":"insert","pos":147,"text":"y"}
{"at":"2027-01-04T16:01:50.500Z","op":"delete","pos":147,"text":"y"}
{"at":"2027-01-04T16:01:50.800Z","op":"delete","pos":146,"text":"r"}
{"at":"2027-01-04T16:01:51.100Z","op":"delete","pos":145,"text":"a"}
{"at":"2027-01-04T16:01:51.400Z","op":"delete","pos":144,"text":"s"}
{"at":"2027-01-04T16:01:51.700Z","op":"delete","pos":143,"text":"e"}
{"at":"2027-01-04T16:01:52.000Z","op":"delete","pos":142,"text":"s"}
{"at":"2027-01-04T16:01:56.300Z","op":"insert","pos":142,"text":"c"}
{"at":"2027-01-04T16:01:56.600Z","op":"insert","pos":143,"text":"e"}
{"at":"2027-01-04T16:01:56.900Z","op":"insert","pos":144,"text":"s"}
{"at":"2027-01-04T16:01:57.200Z","op":"insert","pos":145,"text":"a"}
{"at":"2027-01-04T16:01:57.500Z","op":"insert","pos":146,"text":"r"}
{"at":"2027-01-04T16:01:57.800Z","op":"insert","pos":147,"text":"y"}
{"at":"2027-01-04T16:01:58.100Z","op":"insert","pos":148,"text":" "}
{"at":"2027-01-04T16:01:58.400Z","op":"flag","pos":140,"text":"necesary"}
{"at":"2027-01-04T16:01:58.700Z","op":"suggestion","pos":140,"was":"necesary","text":"necessary"}
{"at":"2027-01-04T16:01:59.000Z","op":"insert","pos":150,"text":"b"}
{"at":"2027-01-04T16:01:59.300Z","op":"insert","pos":151,"text":"u"}
{"at":"2027-01-04T16:01:59.600Z","op":"insert","pos":152,"text":"t"}
{"at":"2027-01-04T16:01:59.900Z","op":"insert","pos":153,"text":" "}
{"at":"2027-01-04T16:02:00.200Z","op":"insert","pos":154,"text":"I"}
{"at":"2027-01-04T16:02:00.500Z","op":"insert","pos":155,"text":" "}
{"at":"2027-01-04T16:02:00.800Z","op":"insert","pos":156,"text":"h"}
{"at":"2027-01-04T16:02:01.100Z","op":"insert","pos":157,"text":"a"}
{"at":"2027-01-04T16:02:01.400Z","op":"insert","pos":158,"text":"d"}
{"at":"2027-01-04T16:02:01.700Z","op":"insert","pos":159,"text":" "}
{"at":"2027-01-04T16:02:02.000Z","op":"insert","pos":160,"text":"e"}
{"at":"2027-01-04T16:02:02.300Z","op":"insert","pos":161,"text":"n"}
{"at":"2027-01-04T16:02:02.600Z","op":"insert","pos":162,"text":"u"}
{"at":"2027-01-04T16:02:02.900Z","op":"insert","pos":163,"text":"f"}
{"at":"2027-01-04T16:02:03.200Z","op":"delete","pos":163,"text":"f"}
{"at":"2027-01-04T16:02:03.500Z","op":"delete","pos":162,"text":"u"}
{"at":"2027-01-04T16:02:07.800Z","op":"insert","pos":162,"text":"o"}
{"at":"2027-01-04T16:02:08.100Z","op":"insert","pos":163,"text":"u"}
{"at":"2027-01-04T16:02:08.400Z","op":"insert","pos":164,"text":"g"}
{"at":"2027-01-04T16:02:08.700Z","op":"insert","pos":165,"text":"h"}
{"at":"2027-01-04T16:02:09.000Z","op":"insert","pos":166,"text":" "}
{"at":"2027-01-04T16:02:09.300Z","op":"insert","pos":167,"text":"l"}
{"at":"2027-01-04T16:02:09.600Z","op":"insert","pos":168,"text":"a"}
{"at":"2027-01-04T16:02:09.900Z","op":"insert","pos":169,"text":"y"}
{"at":"2027-01-04T16:02:10.200Z","op":"insert","pos":170,"text":"e"}
{"at":"2027-01-04T16:02:10.500Z","op":"insert","pos":171,"text":"r"}
{"at":"2027-01-04T16:02:10.800Z","op":"insert","pos":172,"text":"s"}
{"at":"2027-01-04T16:02:11.100Z","op":"insert","pos":173,"text":"."}
{"at":"2027-01-04T16:02:15.400Z","op":"insert","pos":40,"text":"i"}
{"op":"final","text":"On Saturday I went to the sea with my friend. We left early because of the traffic. The waves were very big and the sky was nice. A coat was necessary but I had enough layers."}
