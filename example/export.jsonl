{"locator":"K7QX2M","names":["OKAFOR/ADA MRS","OKAFOR/EMEKA MR","OKAFOR/IFE (INF)"],"flights":[{"flight":"ZZ801","from":"NRT","to":"HNL","departs":"2027-03-01T21:00:00+09:00","arrives":"2027-03-01T09:00:00-10:00","status":"HK"},{"flight":"ZZ440","from":"HNL","to":"LAX","departs":"2027-03-01T11:00:00-10:00","arrives":"2027-03-01T18:30:00-08:00","status":"XX"},{"flight":"ZZ442","from":"HNL","to":"LAX","departs":"2027-03-01T13:00:00-10:00","arrives":"2027-03-01T20:30:00-08:00","status":"HK"},{"flight":"ZZ808","from":"SFO","to":"NRT","departs":"2027-03-10T11:00:00-08:00","arrives":"2027-03-11T15:30:00+09:00","status":"HK","names":[2,3]}],"remarks":["INFT /P1 NRTLAX","INFT /P2 ZZ808","VGML -OKAFOR/A","WCHR /P1 /S2 .RAMP ONLY","XBAG /P2 SFONRT .23KG","KSML"]}
{"locator":"B4TR9A","names":["LINDQVIST/SARA MS"],"flights":[{"flight":"ZZ12","from":"OSL","to":"LHR","departs":"2026-11-02T08:00:00+01:00","arrives":"2026-11-02T09:20:00Z","status":"HK"},{"flight":"ZZ77","from":"LGW","to":"MCO","departs":"2026-11-02T13:30:00Z","arrives":"2026-11-02T18:00:00-05:00","status":"HK"},{"flight":"ZZ12","from":"OSL","to":"LHR","departs":"2026-11-02T08:25:00+01:00","arrives":"2026-11-02T09:45:00Z","status":"TK"}],"remarks":["GFML /S1","GOLF OSL-MCO"]}
{"locator":"H2WC5P","names":["MOREAU/JEAN MR","MOREAU/JULIE MRS"],"flights":[{"flight":"ZZ31","from":"CDG","to":"FCO","departs":"2027-04-12T10:00:00+02:00","arrives":"2027-04-12T12:05:00+02:00","status":"HK"}],"remarks":["WCHC -MOREAU/J"]}
