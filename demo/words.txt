a
I
O
as
we
o'er
sea
sky
moon
salt
tide
don't
light
river
stone
harbor
shadow
strain
trains
window
lantern
morning
midnight
well-worn
moonlight
starlight
footbridge
wanderlust
