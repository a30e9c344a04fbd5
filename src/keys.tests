pub fn span(from: Key, to: Key) -> Range { Range { from, to } }

expect coalesce([]) == []
expect coalesce([span(5, 9), span(0, 5)]) == [span(0, 9)]
expect coalesce([span(6, 9), span(0, 5)]) == [span(0, 5), span(6, 9)]
expect coalesce([span(0, 9), span(2, 3), span(2, 3), span(8, 12)]) == [span(0, 12)]

expect span(0, 5).overlaps(span(4, 9))
expect not span(0, 5).overlaps(span(5, 9))

expect span(2, 9).without([span(0, 2), span(9, 12)]) == [span(2, 9)]
expect span(2, 9).without([span(7, 12), span(4, 5), span(0, 3)]) == [span(3, 4), span(5, 7)]
expect span(2, 9).without([span(5, 9), span(2, 5)]) == []

expect subtract([], span(0, 5)) == []
expect subtract([span(0, 5), span(7, 9)], span(5, 7)) == [span(0, 5), span(7, 9)]
expect subtract([span(0, 5), span(7, 9)], span(2, 3)) == [span(0, 2), span(3, 5), span(7, 9)]
expect subtract([span(0, 3), span(4, 5), span(7, 9)], span(2, 8)) == [span(0, 2), span(8, 9)]
