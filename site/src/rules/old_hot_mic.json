{"stet_version":2,"gear":{"sounds":[[0,{"name":"Voice","kind":"voice","computer":"gaming","is_private":false}],[1,{"name":"Game","kind":"game","computer":"gaming","is_private":false}],[2,{"name":"Team chat","kind":"chat","computer":"gaming","is_private":false}],[3,{"name":"Music","kind":"music","computer":"streaming","is_private":false}],[4,{"name":"Alerts","kind":"alerts","computer":"streaming","is_private":false}]],"channels":[[0,{"name":"Mic","place":"gaming_mixer"}],[1,{"name":"Desktop","place":"gaming_mixer"}],[2,{"name":"Headset","place":"gaming_mixer"}],[3,{"name":"Return cable","place":"cable_to_gaming"}],[4,{"name":"Capture card","place":"cable_to_streaming"}],[5,{"name":"Aux cable","place":"cable_to_streaming"}],[6,{"name":"Monitor","place":"streaming_mixer"}],[7,{"name":"Media","place":"streaming_mixer"}],[8,{"name":"Stream mix","place":"streaming_mixer"}]],"headphones":"gaming","chat_app":"gaming"},"wires":[{"from":{"sound":0},"to":{"channel":0}},{"from":{"channel":0},"to":{"listener":"teammates"}},{"from":{"channel":0},"to":{"channel":5}},{"from":{"channel":5},"to":{"channel":8}},{"from":{"channel":8},"to":{"listener":"viewers"}},{"from":{"sound":1},"to":{"channel":1}},{"from":{"channel":1},"to":{"channel":4}},{"from":{"channel":4},"to":{"channel":8}},{"from":{"channel":8},"to":{"listener":"recording"}},{"from":{"channel":1},"to":{"listener":"you"}},{"from":{"sound":3},"to":{"channel":6}},{"from":{"channel":6},"to":{"channel":3}},{"from":{"channel":3},"to":{"channel":2}},{"from":{"channel":2},"to":{"listener":"you"}},{"from":{"sound":3},"to":{"channel":7}},{"from":{"sound":4},"to":{"channel":8}},{"from":{"sound":2},"to":{"channel":1}},{"from":{"channel":7},"to":{"listener":"viewers"}},{"from":{"sound":4},"to":{"channel":6}}],"scenes":[{"id":0,"name":"Live","wishes":[[0,{"you":"either","teammates":"hear","viewers":"hear","recording":"hear"}],[1,{"you":"hear","teammates":"not_hear","viewers":"hear","recording":"hear"}],[2,{"you":"hear","teammates":"not_hear","viewers":"hear","recording":"hear"}],[3,{"you":"hear","teammates":"not_hear","viewers":"hear","recording":"not_hear"}],[4,{"you":"hear","teammates":"not_hear","viewers":"hear","recording":"hear"}]],"mutes":[{"sound":1}]},{"id":1,"name":"Be right back","wishes":[[0,{"you":"either","teammates":"hear","viewers":"not_hear","recording":"not_hear"}],[1,{"you":"hear","teammates":"not_hear","viewers":"hear","recording":"hear"}],[2,{"you":"hear","teammates":"not_hear","viewers":"hear","recording":"hear"}],[3,{"you":"hear","teammates":"not_hear","viewers":"hear","recording":"not_hear"}],[4,{"you":"hear","teammates":"not_hear","viewers":"hear","recording":"hear"}]],"mutes":[]}]}
