import shading { vec2 }

const square = [vec2(0, 0), vec2(2, 0), vec2(2, 2), vec2(0, 2)]

expect signed_distance(square, vec2(0.5, 1)) == -0.5
expect signed_distance(square, vec2(5, 6)) == 5
expect signed_distance(square, vec2(-1, 1)) == 1
expect area(square) == 4 and area(square.reversed()) == -4
expect is_simple(square)
expect not is_simple([vec2(0, 0), vec2(2, 2), vec2(2, 0), vec2(0, 2)])
expect not is_simple([vec2(0, 0), vec2(2, 0), vec2(1, 0), vec2(1, 1)])
