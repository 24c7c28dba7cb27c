{"format":1,"customer":"ann","number":4,"cutoff":"2026-01-01T00:00:00Z","documents":2}
{"op":"add","id":"a","court":"high","subjects":["tax"],"decided":"2020-05-01","size":3}
one
{"op":"add","id":"fam","court":"high","subjects":["tax"],"decided":"2020-05-01","size":9}
The child
{"seal":"d6264a997869d9db345af5c29447ed0c5e2586a2e0054541b6942c78c9dd9c04"}
