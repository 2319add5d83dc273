screen 390 rows 130-400 gap 4 alone 100-600 fallback 120-500

photo dunes 6000x4000
photo gull 4000x6000
photo "old pier" 6000x4000
photo bay 9000x3000
photo low-tide 6000x4000
photo high-tide 6000x4000
photo shell 3000x3000
photo lighthouse 4000x6000
photo boats 4032x3024
photo dusk 6000x3375

pair low-tide high-tide
alone bay
