job,pair,hours,source_words,translated_words,source_characters,translated_characters,source_characters_without_spaces,translated_characters_without_spaces
Oven manual,en-de,13.5,4200,3950,24800,28400,20650,24500
Warranty terms,en-de,4.25,1150,1080,7100,8400,5970,7340
Shop pages,en-de,8,2650,2520,15300,17700,12700,15230
