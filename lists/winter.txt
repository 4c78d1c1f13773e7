# Words about winter
snow ice sleet frost cold chill storm wind hail winter icicle freeze thaw north polar
sled sledge skate skates ski skis slope snowman sleigh
coat scarf boots mitten mittens wool socks hat
fire log logs stove ember embers hearth candle lantern
cocoa tea soup stew roast toast feast cider
holly pine tree trees star stars robin deer owl moon night season sleep
