// Judges the colors that `page.color` reads, each of which is a red, a green and a blue from 0 to 255.

export const differ = (a, b, by = 40) => Math.hypot(...a.map((level, channel) => level - b[channel])) > by;
export const brightness = ([red, green, blue]) => red + green + blue;

// These are loose enough for another shade, and not for another color.
export const isRedOrOrange = ([red, green, blue]) => red > 180 && green < red * 0.7 && blue < red * 0.45;
export const isGold = ([red, green, blue]) => red > 180 && green > red * 0.7 && blue < red * 0.55;
