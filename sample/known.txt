# The words that the learner knows, on lines of their own or between commas.
a, about, afraid, all, alone, and, another, anyone, anything, apple, around
ask, at, away, back, bad, bag, ball, be, bear, because, before, begin, behind
big, black, blue, boat, book, box, boy, bread, bring, brother, brown, but, buy
by, cake, call, can, cat, child, clean, clock, close, come, dark, day, dinner
do, dog, door, down, easy, eat, egg, evening, ever, every, far, father, find
fire, first, fish, five, floor, flower, for, from, front, full, garden, girl
give, go, good, grow, hair, hand, happy, hard, hat, have, he, head, hear, help
her, him, his, home, horse, house, hundred, I, if, in, into, it, keep, king
last, late, laugh, leave, letter, lie, life, light, like, little, live, long
look, lose, love, make, man, many, me, more, morning, mother, mrs, must, my
near, never, new, next, night, no, nobody, not, nothing, now, of, old, on, once
one, only, open, our, out, past, play, please, poor, pull, put, rain, read
ready, red, rock, room, run, say, school, see, she, shoe, shop, show, sing, sit
six, sky, sleep, small, so, some, someone, something, soon, stop, story, street
summer, sun, swim, table, take, talk, tell, ten, than, thank, that, the, their
them, then, there, these, they, thing, think, this, three, through, time, to
today, together, top, town, tree, turn, two, under, understand, up, us, very
wait, walk, want, warm, water, way, we, weather, week, well, when, white, who
will, wind, window, winter, with, woman, work, would, write, wrong, year
yellow, yes, you, your
