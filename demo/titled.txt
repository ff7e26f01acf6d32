# The Footbridge
# For Anna, on her birthday
Rain sang across a footbridge
as I waited for a midnight train,
watching silver fish
# Market Street, 7 January
