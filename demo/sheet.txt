Rain sang across a footbridge
as I waited for a midnight ______,
watching silver fish
shiver in moonlight
