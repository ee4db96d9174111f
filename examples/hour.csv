kind,title,file,length,intro_end,outro_start,fade_start,load,start_at,min_play
link,Ann opens the hour,links/ann-1.wav,0:20,,,,,,
song,Live at the Union,music/union.flac,54:00,0:15,53:40,53:50,,,
song,Harbour Lights,music/harbour.flac,3:35,0:12.500,3:20,3:25,,,3:00
song,Slow Tram,music/tram.flac,4:02.250,0:08,3:55,3:50,,,3:30
song,Night Drift,music/drift.flac,10:00,10:00,10:00,,,,0
link,The news,links/news.wav,2:00,,,,,1:00:00,
