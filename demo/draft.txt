Rain sang across a footbridge
as waited for a midnight train,
watching the silver fish
