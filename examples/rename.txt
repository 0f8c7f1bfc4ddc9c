nodes ann bo
ann: enter vase place=Bombay
ann: enter jar place=Bombay
settle

# Ann renames Bombay while Bo works offline.
offline bo
ann: bulk set place=Mumbai where place=Bombay
bo: enter coin place=Bombay
bo: correct ann/jar place=Poona
online bo
settle

# Bo has now seen the rename, and means the old name.
bo: enter map place=Bombay
settle
show
trace ann bo/coin place
