nodes ann bo cy
faults loss=30 duplicate=10 delay=3 crash=5

ann: enter vase title="Blue vase" place=Bombay
ann: enter jar title="Spice jar" place=Bombay
settle

# Ann renames Bombay while Bo works offline.
offline bo
ann: bulk set place=Mumbai where place=Bombay
bo: enter coin*3 title=Rupee place=Bombay
bo: correct ann/jar place=Poona
settle

# Cy has seen the rename, and means the old name.
cy: enter map title="Map of 1909" place=Bombay

online bo
settle
show
trace cy bo/coin-1 place
trace cy ann/jar place
trace cy cy/map place
