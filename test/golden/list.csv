title,forename,surname,number,street,town,county,postcode
Ms,Sarah,Blackman,1,Haldale Road,Bradmingby,Kingsingbyshire,BR1 0AA
Mr,John,Ashford,2,Haldale Road,Bradmingby,Kingsingbyshire,BR1 0AA
Mrs,Emma,Carlinger,3,Haldale Road,Bradmingby,Kingsingbyshire,BR1 0AA
Miss,Sarah,Newford,4,Haldale Road,Bradmingby,Kingsingbyshire,BR1 0AA
Ms,Laura,Langfield,5,Haldale Road,Bradmingby,Kingsingbyshire,BR1 0AA
Mr,Hugh,Duner,6,Haldale Road,Bradmingby,Kingsingbyshire,BR1 0AA
Mrs,Fatima,Penley,7,Haldale Road,Bradmingby,Kingsingbyshire,BR1 0AA
Mrs,Sarah,Ashman,8,Haldale Road,Bradmingby,Kingsingbyshire,BR1 0AA
Mr,John,Carlerett,9,Haldale Road,Bradmingby,Kingsingbyshire,BR1 0AA
Mrs,Mary,Pensford,10,Haldale Road,Bradmingby,Kingsingbyshire,BR1 0AA
Mr,Raj,Cranerley,11,Haldale Road,Bradmingby,Kingsingbyshire,BR1 0AA
Mr,Andrew,Roseerford,12,Haldale Road,Bradmingby,Kingsingbyshire,BR1 0AA
Mrs,Emma,Ashenfield,14,Haldale Road,Bradmingby,Kingsingbyshire,BR1 0AA
Mr,John,Cranman,15,Haldale Road,Bradmingby,Kingsingbyshire,BR1 0AA
Mr,Tom,Norson,16,Haldale Road,Bradmingby,Kingsingbyshire,BR1 0AA
Mrs,Mary,Greenford,17,Haldale Road,Bradmingby,Kingsingbyshire,BR1 0AA
Mrs,Claire,Carlford,18,Haldale Road,Bradmingby,Kingsingbyshire,BR1 0AA
Mr,Andrew,Roseener,19,Haldale Road,Bradmingby,Kingsingbyshire,BR1 0AA
Miss,Priya,Bradford,20,Haldale Road,Bradmingby,Kingsingbyshire,BR1 0AA
Mr,Mark,Redfield,21,Haldale Road,Bradmingby,Kingsingbyshire,BR1 0AA
Mr,Tom,Fairer,22,Haldale Road,Bradmingby,Kingsingbyshire,BR1 0AA
Mrs,Emma,Ashenett,23,Haldale Road,Bradmingby,Kingsingbyshire,BR1 0AA
Mr,Peter,Ashett,24,Haldale Road,Bradmingby,Kingsingbyshire,BR1 0AA
Mr,David,Greenkins,25,Haldale Road,Bradmingby,Kingsingbyshire,BR1 0AA
Mrs,Mei,Cranmore,26,Haldale Road,Bradmingby,Kingsingbyshire,BR1 0AA
Mr,James,Brookwell,28,Haldale Road,Bradmingby,Kingsingbyshire,BR1 0AA
Mrs,Emma,Carlford,29,Haldale Road,Bradmingby,Kingsingbyshire,BR1 0AA
Mr,Mark,Brookwood,30,Haldale Road,Bradmingby,Kingsingbyshire,BR1 0AA
Mrs,Claire,Asherkins,31,Haldale Road,Bradmingby,Kingsingbyshire,BR1 0AA
Mrs,Claire,Cranfield,32,Haldale Road,Bradmingby,Kingsingbyshire,BR1 0AB
Mrs,Claire,Ashley,33,Haldale Road,Bradmingby,Kingsingbyshire,BR1 0AB
Mr,Mohammed,Asherett,1,Eastbury Road,Bradmingby,Kingsingbyshire,BR1 1AA
Mrs,Laura,Brookingley,3,Eastbury Road,Bradmingby,Kingsingbyshire,BR1 1AA
Miss,Claire,Dunmore,5,Eastbury Road,Bradmingby,Kingsingbyshire,BR1 1AA
Ms,Mary,Kingsinger,7,Eastbury Road,Bradmingby,Kingsingbyshire,BR1 1AA
Mr,John,Brooker,9,Eastbury Road,Bradmingby,Kingsingbyshire,BR1 1AA
Dr,Helen,Brookleer,11,Eastbury Road,Bradmingby,Kingsingbyshire,BR1 1AA
Ms,Sarah,Crantinger,13,Eastbury Road,Bradmingby,Kingsingbyshire,BR1 1AA
Mr,John,Blacker,15,Eastbury Road,Bradmingby,Kingsingbyshire,BR1 1AA
Mrs,Claire,Redford,17,Eastbury Road,Bradmingby,Kingsingbyshire,BR1 1AA
Miss,Susan,Carlson,19,Eastbury Road,Bradmingby,Kingsingbyshire,BR1 1AA
Mr,John,Ashleer,21,Eastbury Road,Bradmingby,Kingsingbyshire,BR1 1AA
Mr,David,Ashwood,23,Eastbury Road,Bradmingby,Kingsingbyshire,BR1 1AA
Mr,John,Gleninger,25,Eastbury Road,Bradmingby,Kingsingbyshire,BR1 1AA
Mrs,Siobhán,Carlett,27,Eastbury Road,Bradmingby,Kingsingbyshire,BR1 1AA
Mr,John,Dunerett,31,Eastbury Road,Bradmingby,Kingsingbyshire,BR1 1AA
Mr,Paul,Newerer,33,Eastbury Road,Bradmingby,Kingsingbyshire,BR1 1AB
Mr,Peter,Sandmingett,35,Eastbury Road,Bradmingby,Kingsingbyshire,BR1 1AB
Mrs,Helen,Newenman,37,Eastbury Road,Bradmingby,Kingsingbyshire,BR1 1AB
Mr,James,Norerer,39,Eastbury Road,Bradmingby,Kingsingbyshire,BR1 1AB
Ms,Ruth,Glenett,41,Eastbury Road,Bradmingby,Kingsingbyshire,BR1 1AB
Mrs,Susan,Ashford,43,Eastbury Road,Bradmingby,Kingsingbyshire,BR1 1AB
Mr,John,Kingsett,45,Eastbury Road,Bradmingby,Kingsingbyshire,BR1 1AB
Miss,Mary,Fairenford,47,Eastbury Road,Bradmingby,Kingsingbyshire,BR1 1AB
Mrs,Mary,Craner,49,Eastbury Road,Bradmingby,Kingsingbyshire,BR1 1AB
Ms,Emma,Langer,51,Eastbury Road,Bradmingby,Kingsingbyshire,BR1 1AB
Mrs,Mary,Bradley,53,Eastbury Road,Bradmingby,Kingsingbyshire,BR1 1AB
Mr,John,Duner,55,Eastbury Road,Bradmingby,Kingsingbyshire,BR1 1AB
Mrs,Sarah,Brookingfield,57,Eastbury Road,Bradmingby,Kingsingbyshire,BR1 1AB
Mr,Mark,Redenley,59,Eastbury Road,Bradmingby,Kingsingbyshire,BR1 1AB
Ms,Mary,Newmingett,56,Eastbury Road,Bradmingby,Kingsingbyshire,BR1 1AB
Mrs,Zoë,Langmingett,54,Eastbury Road,Bradmingby,Kingsingbyshire,BR1 1AB
Ms,Sarah,Brookenford,52,Eastbury Road,Bradmingby,Kingsingbyshire,BR1 1AB
Ms,Helen,Millham,50,Eastbury Road,Bradmingby,Kingsingbyshire,BR1 1AB
Ms,Mary,Blacker,48,Eastbury Road,Bradmingby,Kingsingbyshire,BR1 1AB
Mr,James,Newmore,46,Eastbury Road,Bradmingby,Kingsingbyshire,BR1 1AB
Mr,Andrew,Ashham,44,Eastbury Road,Bradmingby,Kingsingbyshire,BR1 1AB
Miss,Mary,Millleham,42,Eastbury Road,Bradmingby,Kingsingbyshire,BR1 1AB
Mr,Mohammed,Blackenett,40,Eastbury Road,Bradmingby,Kingsingbyshire,BR1 1AB
Mr,James,Bradenwell,38,Eastbury Road,Bradmingby,Kingsingbyshire,BR1 1AB
Dr,Mary,Newett,36,Eastbury Road,Bradmingby,Kingsingbyshire,BR1 1AB
Mr,David,Eastfield,34,Eastbury Road,Bradmingby,Kingsingbyshire,BR1 1AB
Mrs,Sarah,Eastmore,32,Eastbury Road,Bradmingby,Kingsingbyshire,BR1 1AB
Mr,David,Blackerer,30,Eastbury Road,Bradmingby,Kingsingbyshire,BR1 1AA
Mr,George,Thornerer,26,Eastbury Road,Bradmingby,Kingsingbyshire,BR1 1AA
Mrs,Helen,Eastringer,24,Eastbury Road,Bradmingby,Kingsingbyshire,BR1 1AA
Mr,David,Carlmingkins,20,Eastbury Road,Bradmingby,Kingsingbyshire,BR1 1AA
Mr,John,Glenford,18,Eastbury Road,Bradmingby,Kingsingbyshire,BR1 1AA
Ms,Emma,Millenfield,16,Eastbury Road,Bradmingby,Kingsingbyshire,BR1 1AA
Mr,Paul,Fairener,14,Eastbury Road,Bradmingby,Kingsingbyshire,BR1 1AA
Dr,Helen,Bradsett,12,Eastbury Road,Bradmingby,Kingsingbyshire,BR1 1AA
Mr,John,Brookingwell,10,Eastbury Road,Bradmingby,Kingsingbyshire,BR1 1AA
Mr,James,Cranham,8,Eastbury Road,Bradmingby,Kingsingbyshire,BR1 1AA
Mrs,Mary,Asherett,6,Eastbury Road,Bradmingby,Kingsingbyshire,BR1 1AA
Ms,Susan,Redham,4,Eastbury Road,Bradmingby,Kingsingbyshire,BR1 1AA
Mr,David,Carlett,2,Eastbury Road,Bradmingby,Kingsingbyshire,BR1 1AA
Mr,Mohammed,Carlley,1,Cranbury Lane,Bradmingby,Kingsingbyshire,BR1 2AA
Mr,Tom,Ashenson,2,Cranbury Lane,Bradmingby,Kingsingbyshire,BR1 2AA
Mr,James,Thornerer,3,Cranbury Lane,Bradmingby,Kingsingbyshire,BR1 2AA
Mr,John,Duningford,4,Cranbury Lane,Bradmingby,Kingsingbyshire,BR1 2AA
Mrs,Claire,Greenford,5,Cranbury Lane,Bradmingby,Kingsingbyshire,BR1 2AA
Mr,James,Carler,6,Cranbury Lane,Bradmingby,Kingsingbyshire,BR1 2AA
Miss,Claire,Ashett,7,Cranbury Lane,Bradmingby,Kingsingbyshire,BR1 2AA
Miss,Sarah,Brookson,8,Cranbury Lane,Bradmingby,Kingsingbyshire,BR1 2AA
Mr,Mohammed,Bradfield,9,Cranbury Lane,Bradmingby,Kingsingbyshire,BR1 2AA
Mrs,Sarah,Bradleson,10,Cranbury Lane,Bradmingby,Kingsingbyshire,BR1 2AA
Miss,Helen,Oaker,12,Cranbury Lane,Bradmingby,Kingsingbyshire,BR1 2AA
Mr,Mark,Dunfield,13,Cranbury Lane,Bradmingby,Kingsingbyshire,BR1 2AA
Mr,John,Millett,14,Cranbury Lane,Bradmingby,Kingsingbyshire,BR1 2AA
Mrs,Siobhán,Fairer,15,Cranbury Lane,Bradmingby,Kingsingbyshire,BR1 2AA
Dr,Emma,Walmingett,17,Cranbury Lane,Bradmingby,Kingsingbyshire,BR1 2AA
Mr,John,Halener,18,Cranbury Lane,Bradmingby,Kingsingbyshire,BR1 2AA
Mrs,Emma,Dunham,19,Cranbury Lane,Bradmingby,Kingsingbyshire,BR1 2AA
Mr,John,Norer,20a,Cranbury Lane,Bradmingby,Kingsingbyshire,BR1 2AA
Ms,Sarah,Kingsett,1,Bradcombe Road,Bradmingby,Kingsingbyshire,BR1 3AA
Mrs,Helen,Redenham,3,Bradcombe Road,Bradmingby,Kingsingbyshire,BR1 3AA
Mr,Mohammed,Blackford,5,Bradcombe Road,Bradmingby,Kingsingbyshire,BR1 3AA
Mrs,Claire,Halkins,7,Bradcombe Road,Bradmingby,Kingsingbyshire,BR1 3AA
Mr,James,Brookenfield,9,Bradcombe Road,Bradmingby,Kingsingbyshire,BR1 3AA
Mrs,Emma,Peningett,11,Bradcombe Road,Bradmingby,Kingsingbyshire,BR1 3AA
Mr,Mohammed,Oakett,13,Bradcombe Road,Bradmingby,Kingsingbyshire,BR1 3AA
Mr,Raj,Asher,15,Bradcombe Road,Bradmingby,Kingsingbyshire,BR1 3AA
Mr,Mohammed,Blackkins,17,Bradcombe Road,Bradmingby,Kingsingbyshire,BR1 3AA
Mrs,Sarah,Fairener,19,Bradcombe Road,Bradmingby,Kingsingbyshire,BR1 3AA
Mr,José,Millleett,21,Bradcombe Road,Bradmingby,Kingsingbyshire,BR1 3AA
Mr,James,Brookleer,23a,Bradcombe Road,Bradmingby,Kingsingbyshire,BR1 3AA
Ms,Sarah,Blacker,25,Bradcombe Road,Bradmingby,Kingsingbyshire,BR1 3AA
Mr,James,Blackford,27,Bradcombe Road,Bradmingby,Kingsingbyshire,BR1 3AA
Mrs,Mary,Duner,29,Bradcombe Road,Bradmingby,Kingsingbyshire,BR1 3AA
Mr,John,Ashham,31,Bradcombe Road,Bradmingby,Kingsingbyshire,BR1 3AA
Mr,Tom,Cranleford,24,Haldale Road,Bradmingby,Kingsingbyshire,BR1 0AA
Mr,John,Bradham,15,Cranbury Lane,Bradmingby,Kingsingbyshire,BR1 2AA
Mrs,Mary,Eastmingford,41,Eastbury Road,Bradmingby,Kingsingbyshire,BR1 1AB
Mr,David,Bradingfield,29,Haldale Road,Bradmingby,Kingsingbyshire,BR1 0AA
Mrs,Mary,Blackford,11,Cranbury Lane,Bradmingby,Kingsingbyshire,BR1 2AA
Mr,Tom,Langfield,9,Bradcombe Road,Bradmingby,Kingsingbyshire,BR1 3AA
Dr,Zoë,Thornfield,27,Haldale Road,Bradmingby,Kingsingbyshire,BR1 0AA
Mrs,Sarah,Cranmore,18,Haldale Road,Bradmingby,Kingsingbyshire,BR1 0AA
Mr,Raj,Langerford,13,Cranbury Lane,Bradmingby,Kingsingbyshire,BR1 2AA
Ms,Laura,Asher,30,Haldale Road,Bradmingby,Kingsingbyshire,BR1 0AA
Ms,Sarah,Blackmore,14,Bradcombe Road,Bradmingby,Kingsingbyshire,BR1 3AA
Mr,John,Penett,40,Eastbury Road,Bradmingby,Kingsingbyshire,BR1 1AB
Mrs,Emma,Penlefield,15,Cranbury Lane,Bradmingby,Kingsingbyshire,BR1 2AA
Mr,John,Bradfield,8a,Cranbury Lane,Bradmingby,Kingsingbyshire,BR1 2AA
Mr,David,Normingley,35,Eastbury Road,Bradmingby,Kingsingbyshire,BR1 1AB
Mrs,Sarah,Millerer,4,Haldale Road,Bradmingby,Kingsingbyshire,BR1 0AA
Miss,Ruth,Kingserer,1,Haldale Road,Bradmingby,Kingsingbyshire,BR1 0AA
Mr,John,Glenermore,3,Cranbury Lane,Bradmingby,Kingsingbyshire,BR1 2AA
Mr,James,Cranett,21,Eastbury Road,Bradmingby,Kingsingbyshire,BR1 1AA
Mrs,Helen,Roseringson,22,Haldale Road,Bradmingby,Kingsingbyshire,BR1 0AA
Mr,David,Norlefield,28,Haldale Road,Bradmingby,Kingsingbyshire,BR1 0AA
Mrs,Susan,Bradfield,52,Eastbury Road,Bradmingby,Kingsingbyshire,BR1 1AB
Mr,George,Brookett,21,Eastbury Road,Bradmingby,Kingsingbyshire,BR1 1AA
Mr,James,Cranlefield,15,Cranbury Lane,Bradmingby,Kingsingbyshire,BR1 2AA
Mr,John,Bradham,19,Cranbury Lane,Bradmingby,Kingsingbyshire,BR1 2AA
Mr,Ian,Ashett,15,Cranbury Lane,Bradmingby,Kingsingbyshire,BR1 2AA
Mr,Peter,Carlham,38,Bradcombe Road,Bradmingby,Kingsingbyshire,BR1 3AB
Mr,George,Cranley,11,Cranbury Lane,Bradmingby,Kingsingbyshire,BR1 2AA
Mr,Mark,Ashminger,52,Eastbury Road,Bradmingby,Kingsingbyshire,BR1 1AB
Mr,Mark,Thornenford,13,Cranbury Lane,Bradmingby,Kingsingbyshire,BR1 2AA
Mr,George,Newingfield,22,Bradcombe Road,Bradmingby,Kingsingbyshire,BR1 3AA
Mr,David,Brookringham,49,Eastbury Road,Bradmingby,Kingsingbyshire,BR1 1AB
Mrs,Sarah,Brookinger,10,Cranbury Lane,Bradmingby,Kingsingbyshire,BR1 2AA
Mr,John,Ashford,25,Haldale Road,Bradmingby,Kingsingbyshire,BR1 0AA
Miss,Susan,Blackenley,50,Eastbury Road,Bradmingby,Kingsingbyshire,BR1 1AB
Mr,Raj,Blackson,19,Eastbury Road,Bradmingby,Kingsingbyshire,BR1 1AA
Mrs,Anne,Greenett,10,Bradcombe Road,Bradmingby,Kingsingbyshire,BR1 3AA
Mr,Mohammed,Carlmingett,30,Haldale Road,Bradmingby,Kingsingbyshire,BR1 0AA
Mrs,Mary,Ashenman,14,Cranbury Lane,Bradmingby,Kingsingbyshire,BR1 2AA
Dr,Emma,Bradman,55,Eastbury Road,Bradmingby,Kingsingbyshire,BR1 1AB
Mr,George,Ashton,35,Bradcombe Road,Bradmingby,Kingsingbyshire,BR1 3AB
Mr,Oliver,Blackworth,21,Bradcombe Road,Bradmingby,Kingsingbyshire,BR1 3AA
Mr,Mohammed,Blackfield,39,Eastbury Road,Bradmingby,Kingsingbyshire,BR1 1AB
Mr,John,Carlener,6,Bradcombe Road,Bradmingby,Kingsingbyshire,BR1 3AA
Mr,Oliver,Craninger,20,Cranbury Lane,Bradmingby,Kingsingbyshire,BR1 2AA
Mr,Raj,Norenett,40,Bradcombe Road,Bradmingby,Kingsingbyshire,BR1 3AB
Dr,Zoë,Brader,15,Cranbury Lane,Bradmingby,Kingsingbyshire,BR1 2AA
Mr,Paul,Dunkins,34,Bradcombe Road,Bradmingby,Kingsingbyshire,BR1 3AB
Mr,Paul,Dunkins,34,Bradcombe Road,Bradmingby,Kingsingbyshire,BR1 3AB
Ms,Helen,Crankins,32,Eastbury Road,Bradmingby,Kingsingbyshire,BR1 1AB
Mrs,Emma,Kingston,13,Haldale Road,Bradmingby,Kingsingbyshire,BR1 0AA
Ms,Zoë,Bradman,19,Cranbury Lane,Bradmingby,Kingsingbyshire,BR1 2AA
Mr,Raj,Ashlefield,15,Haldale Road,Bradmingby,Kingsingbyshire,BR1 0AA
Mr,John,Marham,26,Bradcombe Road,Bradmingby,Kingsingbyshire,BR1 3AA
Miss,Sarah,Dunerkins,36,Bradcombe Road,Bradmingby,Kingsingbyshire,BR1 3AB
Mrs,Sarah,Kingssford,19,Cranbury Lane,Bradmingby,Kingsingbyshire,BR1 2AA
Ms,Mary,Sandford,4,Cranbury Lane,Bradmingby,Kingsingbyshire,BR1 2AA
Mr,John,Brader,21,Eastbury Road,Bradmingby,,BR1 1AA
Ms,Laura,Stanford,16,Cranbury Lane,Bradmingby,Kingsingbyshire,BR1 2AA
Ms,Susan,Dunmingson,49,Eastbury Road,Bradmingby,Kingsingbyshire,BR1 1AB
Ms,Sarah,Ashleman,16,Eastbury Road,Bradmingby,Kingsingbyshire,BR1 1AA
Mr,Mohammed,Asher,26,Haldale Road,Bradmingby,Kingsingbyshire,BR1 0AA
Mr,Raj,Newenett,8,Eastbury Road,Bradmingby,Kingsingbyshire,BR1 1AA
Mr,George,Carlleett,20,Cranbury Lane,Bradmingby,Kingsingbyshire,BR1 2AA
Miss,Emma,Dunett,2,Cranbury Lane,Bradmingby,Kingsingbyshire,BR1 2AA
Mr,Peter,Carlinger,28,Haldale Road,Bradmingby,Kingsingbyshire,BR1 0AA
Mr,Mark,Brookett,20,Cranbury Lane,Bradmingby,Kingsingbyshire,BR1 2AA
Mrs,Susan,Ashener,35,Bradcombe Road,Bradmingby,Kingsingbyshire,BR1 3AB
Mr,Andrew,Ashenford,14,Cranbury Lane,Bradmingby,Kingsingbyshire,BR1 2AA
Ms,Sarah,Ashley,15,Eastbury Road,Bradmingby,Kingsingbyshire,BR1 1AA
Mrs,Sarah,Norett,25a,Eastbury Road,Bradmingby,Kingsingbyshire,BR1 1AA
Mr,John,Fairleett,10,Cranbury Lane,Bradmingby,Kingsingbyshire,BR1 2AA
Ms,Fatima,Brookenford,23,Haldale Road,Bradmingby,Kingsingbyshire,BR1 0AA
Ms,Helen,Norer,6,Bradcombe Road,Bradmingby,Kingsingbyshire,BR1 3AA
Mr,Raj,Blackham,15,Cranbury Lane,Bradmingby,Kingsingbyshire,BR1 2AA
Mrs,Helen,Brookerfield,20,Eastbury Road,Bradmingby,Kingsingbyshire,BR1 1AA
Mrs,Anne,Langman,22,Haldale Road,Bradmingby,Kingsingbyshire,BR1 0AA
Mrs,Susan,Brookenfield,27,Bradcombe Road,Bradmingby,Kingsingbyshire,BR1 3AA
Mrs,Grace,Duner,33,Haldale Road,Bradmingby,Kingsingbyshire,BR1 0AB
Mr,John,Glenett,8,Haldale Road,Bradmingby,Kingsingbyshire,BR1 0AA
Mrs,Laura,Duner,40,Eastbury Road,Bradmingby,Kingsingbyshire,BR1 1AB
Mr,David,Dunman,51,Eastbury Road,Bradmingby,,BR1 1AB
Mrs,Sarah,Brookfield,6,Cranbury Lane,Bradmingby,Kingsingbyshire,BR1 2AA
Mr,Mohammed,Carlleer,4,Cranbury Lane,Bradmingby,Kingsingbyshire,BR1 2AA
Mrs,Priya,Blackenett,43,Bradcombe Road,Bradmingby,Kingsingbyshire,BR1 3AB
Mr,Mohammed,Eastenman,24,Eastbury Road,Bradmingby,Kingsingbyshire,BR1 1AA
Ms,Helen,Asherton,8,Cranbury Lane,Bradmingby,Kingsingbyshire,BR1 2AA
Ms,Anne,Thornford,6,Eastbury Road,Bradmingby,,BR1 1AA
Dr,Helen,Carlingford,44,Eastbury Road,Bradmingby,Kingsingbyshire,BR1 1AB
Mrs,Helen,Hartham,20,Eastbury Road,Bradmingby,Kingsingbyshire,BR1 1AA
Mrs,Laura,Craner,8,Eastbury Road,Bradmingby,Kingsingbyshire,BR1 1AA
Mr,David,Glenman,5,Eastbury Road,Bradmingby,Kingsingbyshire,BR1 1AA
Mr,Peter,Sandfield,19,Haldale Road,Bradmingby,Kingsingbyshire,BR1 0AA
Mrs,Priya,Ashenley,20,Cranbury Lane,Bradmingby,Kingsingbyshire,BR1 2AA
Mr,Peter,Dunmore,13,Eastbury Road,Bradmingby,Kingsingbyshire,BR1 1AA
Mrs,Mary,Carlford,19,Haldale Road,Bradmingby,Kingsingbyshire,BR1 0AA
Ms,Zoë,Fairett,1,Bradcombe Road,Bradmingby,Kingsingbyshire,BR1 3AA
Mrs,Mary,Whitman,11,Cranbury Lane,Bradmingby,Kingsingbyshire,BR1 2AA
Mrs,Helen,Carlenett,10,Haldale Road,Bradmingby,Kingsingbyshire,BR1 0AA
Mr,David,Blackminger,4a,Cranbury Lane,Bradmingby,Kingsingbyshire,BR1 2AA
Mr,David,Oakenett,19,Cranbury Lane,Bradmingby,Kingsingbyshire,BR1 2AA
Mrs,Sarah,Bradener,4,Haldale Road,Bradmingby,Kingsingbyshire,BR1 0AA
Mrs,Priya,Fairford,56,Bradcombe Road,Bradmingby,Kingsingbyshire,BR1 3AB
Mrs,Zoë,Crantingkins,10,Haldale Road,Bradmingby,Kingsingbyshire,BR1 0AA
Mr,James,Haler,6,Haldale Road,Bradmingby,Kingsingbyshire,BR1 0AA
Mr,John,Kingsingley,12,Cranbury Lane,Bradmingby,Kingsingbyshire,BR1 2AA
Ms,Emma,Ashett,4,Cranbury Lane,Bradmingby,Kingsingbyshire,BR1 2AA
Mrs,Priya,Carlton,26,Eastbury Road,Bradmingby,Kingsingbyshire,BR1 1AA
Mrs,Claire,Ashtingfield,12,Bradcombe Road,Bradmingby,Kingsingbyshire,BR1 3AA
Mrs,Mary,Blacker,9,Cranbury Lane,Bradmingby,Kingsingbyshire,BR1 2AA
Mr,John,Cranton,3,Haldale Road,Bradmingby,Kingsingbyshire,BR1 0AA
Mr,John,Fairman,13,Cranbury Lane,Bradmingby,Kingsingbyshire,BR1 2AA
Mr,John,Brookerer,11,Eastbury Road,Bradmingby,Kingsingbyshire,BR1 1AA
Miss,Emma,Hartton,11,Cranbury Lane,Bradmingby,Kingsingbyshire,BR1 2AA
Mr,James,Cranett,21,Bradcombe Road,Bradmingby,Kingsingbyshire,BR1 3AA
Mrs,Sarah,Bradett,56,Eastbury Road,Bradmingby,Kingsingbyshire,BR1 1AB
Dr,Mary,Halham,3,Haldale Road,Bradmingby,Kingsingbyshire,BR1 0AA
Ms,Emma,Carlmingford,32,Bradcombe Road,Bradmingby,Kingsingbyshire,BR1 3AB
Mrs,Claire,Kingsett,36,Eastbury Road,Bradmingby,Kingsingbyshire,BR1 1AB
Mr,Peter,Halford,17,Cranbury Lane,Bradmingby,Kingsingbyshire,BR1 2AA
Ann Lee,1,Mill Lane,York,YO1 7AB
Bo Chen,3,Mill Lane,York,YO1 7AB
Bo Chen,3,Mill Lane,York,YO1 7AB
"Roy, ""Di""", 5 ,Mill  lane,YORK,YO1 7AB
Zoë Hall,007,Mill Lane,Yrok,YO1 7AB

,,,,
Ed Fox,9a,Mill Lane
Gus Day,11,Mill Lane,York,YO1 7AB,extra
Hal Orr,13,Mill Lane,York,YO1 7AB