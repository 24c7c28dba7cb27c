{"format":1,"customer":"ann","number":3,"cutoff":"2026-01-01T00:00:00Z","documents":2}
{"op":"add","id":"a","court":"high","subjects":["tax"],"decided":"2020-05-01","size":3}
one
{"op":"add","id":"fam","court":"high","subjects":["tax"],"decided":"2020-05-01","size":4}
NAME
{"seal":"1b438747aa5da07853eba777ead6c3f753dc8b2231e8e391dfc9b2200bc95683"}
