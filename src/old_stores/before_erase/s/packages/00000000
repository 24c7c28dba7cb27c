{"format":1,"customer":"ann","number":1,"cutoff":"2026-01-01T00:00:00Z","documents":2}
{"op":"add","id":"a","court":"high","subjects":["tax"],"decided":"2020-05-01","size":3}
one
{"op":"add","id":"fam","court":"high","subjects":["tax"],"decided":"2020-05-01","size":4}
NAME
{"seal":"4fd33605942fbafbda983fc01f7eef634f7ca433cfb37ab6db1c506980c2524c"}
