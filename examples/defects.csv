id,description,trade,status,contractor,locations
D1,Hollow floor tiles,Tiling,Open,Lim Tiling,Blk 1/L2/Kitchen; Blk 1/L2/Yard
D2,Tap drips,Plumbing,Open,Ravi s/o Muthu,Blk 1/L2/Kitchen
D3,Cracked wall tile,Tiling,Closed,Lim Tiling,Blk 1/L10/Bath
D4,"Uneven grout, stained",Tiling,Open,,Blk 2/L1/Lobby
D5,Paint is peeling,Painting,Closed,Siti Decor,Blk 2/L1/Lobby
