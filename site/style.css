@import "stet/look";

@palette { color: #8b6cff }

:root {
  --radius: 10px;
  --bad: light-dark(#b3202c, #ff7b7b);
  --iffy: light-dark(#8a5a00, #ffc15e);
  --good: light-dark(#13703f, #6fdfa6);

  /* Each color that's used in more than one place, from the darkest to the lightest. */
  --ink: #0d0c14;
  --sunken: #14121d;
  --dusk: #1b1927;
  --raised: #252236;
  --raised-top: #2e2a42;
  --howl: #ff3b4e;
  --bright-border: #8d86b3;
  --soft-text: #b4b1c2;
  --pale: #c9c4e4;
  --highlight: #fff;
}

/* Each sound has a color, which goes by its id. */
.sound-0 { --sound: #ff8fb8 }
.sound-1 { --sound: #5ee0a0 }
.sound-2 { --sound: #62b4ff }
.sound-3 { --sound: #c09bff }
.sound-4 { --sound: #ffe066 }
.sound-5 { --sound: #ff944d }
.sound-6 { --sound: #5ff0f0 }
.sound-7 { --sound: #f0ece2 }

/* Those colors are too pale for paper. */
@media print {
  .sound-0, .sound-1, .sound-2, .sound-3, .sound-4, .sound-5, .sound-6, .sound-7 { --sound: #000 }
}
