{"customer":"acme","number":1,"cutoff":"2026-01-01T00:00:00Z","documents":0,"seal":"3cae2502f3245b352bd9beeafb7c40c8d1e4af82d3829304eae9a95c59cc33a4"}
{"seal":"3621eaa538903492c090c6a1fd0d6f786e1db64e290d7918cba404ff956de00e"}
