kind,title,file,length,intro_end,outro_start,fade_start,load
link,Ann opens the night,links/ann-1.wav,0:21.400,,,,
song,Harbour Lights,music/harbour.flac,3:35,0:12.500,3:20,3:25,
song,Slow Tram,music/tram.flac,4:02.250,0:08,3:55,3:50,4
link,Ben on the weather,links/ben-1.wav,0:09,,,,
song,Paper Moons,music/moons.flac,2:58,0:15,2:41,2:50,
link,Ann signs off,links/ann-2.wav,0:14,,,,
