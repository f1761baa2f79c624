// The games that the scripts play in forest 1. They have the same names, and the same hours, as in
// site/src/rules/games.tests.
export const lemonOpened = [[0, "open_trail", "lemon"]];
export const lemonStrikes = 343;
export const lemonStrikesAgain = 365;

export const bothBitterSampled = [[0, "sample", "lemon"], [lemonStrikes, "sample", "cecropia"]];
export const cecropiaStrikes = 703;

const figProvesWholesome = 391;
export const bothWholesomeSampled = [[0, "sample", "fig"], [figProvesWholesome, "sample", "guava"]];
export const guavaProvesWholesome = 725;
