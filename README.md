# Poems That Spell Numbers

`poem` helps to write poems in which each word's length is the next digit of a customer's number.
