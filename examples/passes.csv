satellite,time,azimuth,elevation
ISS,2027-01-07T21:00:00Z,291.0,-3.2
ISS,2027-01-07T21:01:00Z,293.3,0.3
ISS,2027-01-07T21:02:00Z,296.7,4.5
ISS,2027-01-07T21:03:00Z,302.0,9.9
ISS,2027-01-07T21:04:00Z,311.5,17.3
ISS,2027-01-07T21:05:00Z,330.9,27.6
ISS,2027-01-07T21:06:00Z,10.0,35.0
ISS,2027-01-07T21:07:00Z,49.1,27.6
ISS,2027-01-07T21:08:00Z,68.5,17.3
ISS,2027-01-07T21:09:00Z,78.0,9.9
ISS,2027-01-07T21:10:00Z,83.3,4.5
ISS,2027-01-07T21:11:00Z,86.7,0.3
ISS,2027-01-07T21:12:00Z,89.0,-3.2
NOAA 19,2027-01-07T21:12:30Z,164.6,-0.2
NOAA 19,2027-01-07T21:13:30Z,164.5,3.5
NOAA 19,2027-01-07T21:14:30Z,164.4,7.8
NOAA 19,2027-01-07T21:15:30Z,164.3,13.1
NOAA 19,2027-01-07T21:16:30Z,164.1,19.7
NOAA 19,2027-01-07T21:17:30Z,163.7,28.6
NOAA 19,2027-01-07T21:18:30Z,163.1,41.8
NOAA 19,2027-01-07T21:19:30Z,161.2,61.9
NOAA 19,2027-01-07T21:20:30Z,75.0,88.0
NOAA 19,2027-01-07T21:21:30Z,348.8,61.9
NOAA 19,2027-01-07T21:22:30Z,346.9,41.8
NOAA 19,2027-01-07T21:23:30Z,346.3,28.6
NOAA 19,2027-01-07T21:24:30Z,345.9,19.7
NOAA 19,2027-01-07T21:25:30Z,345.7,13.1
NOAA 19,2027-01-07T21:26:30Z,345.6,7.8
NOAA 19,2027-01-07T21:27:30Z,345.5,3.5
NOAA 19,2027-01-07T21:28:30Z,345.4,-0.2
AO-91,2027-01-07T21:20:00Z,20.5,-2.5
AO-91,2027-01-07T21:21:00Z,22.5,1.0
AO-91,2027-01-07T21:22:00Z,25.1,5.1
AO-91,2027-01-07T21:23:00Z,28.9,10.1
AO-91,2027-01-07T21:24:00Z,34.7,16.4
AO-91,2027-01-07T21:25:00Z,44.8,24.9
AO-91,2027-01-07T21:26:00Z,64.4,35.6
AO-91,2027-01-07T21:27:00Z,100.0,42.0
AO-91,2027-01-07T21:28:00Z,135.6,35.6
AO-91,2027-01-07T21:29:00Z,155.2,24.9
AO-91,2027-01-07T21:30:00Z,165.3,16.4
AO-91,2027-01-07T21:31:00Z,171.1,10.1
AO-91,2027-01-07T21:32:00Z,174.9,5.1
AO-91,2027-01-07T21:33:00Z,177.5,1.0
AO-91,2027-01-07T21:34:00Z,179.5,-2.5
METEOR-M2 4,2027-01-07T21:36:00Z,181.4,-2.5
METEOR-M2 4,2027-01-07T21:37:00Z,178.5,0.7
METEOR-M2 4,2027-01-07T21:38:00Z,174.9,4.2
METEOR-M2 4,2027-01-07T21:39:00Z,170.3,8.1
METEOR-M2 4,2027-01-07T21:40:00Z,164.2,12.5
METEOR-M2 4,2027-01-07T21:41:00Z,155.9,17.3
METEOR-M2 4,2027-01-07T21:42:00Z,144.3,22.2
METEOR-M2 4,2027-01-07T21:43:00Z,128.8,26.3
METEOR-M2 4,2027-01-07T21:44:00Z,110.0,28.0
METEOR-M2 4,2027-01-07T21:45:00Z,91.2,26.3
METEOR-M2 4,2027-01-07T21:46:00Z,75.7,22.2
METEOR-M2 4,2027-01-07T21:47:00Z,64.1,17.3
METEOR-M2 4,2027-01-07T21:48:00Z,55.8,12.5
METEOR-M2 4,2027-01-07T21:49:00Z,49.7,8.1
METEOR-M2 4,2027-01-07T21:50:00Z,45.1,4.2
METEOR-M2 4,2027-01-07T21:51:00Z,41.5,0.7
METEOR-M2 4,2027-01-07T21:52:00Z,38.6,-2.5
SO-50,2027-01-07T21:50:00Z,47.7,-1.4
SO-50,2027-01-07T21:51:00Z,46.3,2.3
SO-50,2027-01-07T21:52:00Z,44.4,6.7
SO-50,2027-01-07T21:53:00Z,41.7,12.1
SO-50,2027-01-07T21:54:00Z,37.3,19.3
SO-50,2027-01-07T21:55:00Z,29.3,29.6
SO-50,2027-01-07T21:56:00Z,10.9,44.2
SO-50,2027-01-07T21:57:00Z,325.0,55.0
SO-50,2027-01-07T21:58:00Z,279.1,44.2
SO-50,2027-01-07T21:59:00Z,260.7,29.6
SO-50,2027-01-07T22:00:00Z,252.7,19.3
SO-50,2027-01-07T22:01:00Z,248.3,12.1
SO-50,2027-01-07T22:02:00Z,245.6,6.7
SO-50,2027-01-07T22:03:00Z,243.7,2.3
SO-50,2027-01-07T22:04:00Z,242.3,-1.4
FO-29,2027-01-07T22:08:00Z,314.7,-2.4
FO-29,2027-01-07T22:09:00Z,311.1,0.5
FO-29,2027-01-07T22:10:00Z,306.8,3.6
FO-29,2027-01-07T22:11:00Z,301.4,6.9
FO-29,2027-01-07T22:12:00Z,294.7,10.4
FO-29,2027-01-07T22:13:00Z,286.4,13.8
FO-29,2027-01-07T22:14:00Z,276.0,16.9
FO-29,2027-01-07T22:15:00Z,263.7,19.2
FO-29,2027-01-07T22:16:00Z,250.0,20.0
FO-29,2027-01-07T22:17:00Z,236.3,19.2
FO-29,2027-01-07T22:18:00Z,224.0,16.9
FO-29,2027-01-07T22:19:00Z,213.6,13.8
FO-29,2027-01-07T22:20:00Z,205.3,10.4
FO-29,2027-01-07T22:21:00Z,198.6,6.9
FO-29,2027-01-07T22:22:00Z,193.2,3.6
FO-29,2027-01-07T22:23:00Z,188.9,0.5
FO-29,2027-01-07T22:24:00Z,185.3,-2.4
