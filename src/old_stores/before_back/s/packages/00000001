{"format":1,"customer":"ann","number":2,"cutoff":"2026-01-01T00:00:00Z","documents":2,"base":{"number":1,"seal":"4fd33605942fbafbda983fc01f7eef634f7ca433cfb37ab6db1c506980c2524c"}}
{"seal":"971d16f97290b267dad96ae944d20d6b67bc3629979e4df6a5ff703ac63b6fc3"}
