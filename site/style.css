@import "stet/look";

@palette { color: #8b6cff }

:root {
  --radius: 10px;
  --bad: light-dark(#b3202c, #ff7b7b);
  --iffy: light-dark(#8a5a00, #ffc15e);
  --good: light-dark(#13703f, #6fdfa6);
}

/* Each sound has a color, which goes by its id. The page is only light on paper. */
.sound-0 { --sound: light-dark(#b02a62, #ff8fb8) }
.sound-1 { --sound: light-dark(#13703f, #5ee0a0) }
.sound-2 { --sound: light-dark(#1a5fb4, #62b4ff) }
.sound-3 { --sound: light-dark(#6b3fc4, #c09bff) }
.sound-4 { --sound: light-dark(#7a6400, #ffe066) }
.sound-5 { --sound: light-dark(#a84400, #ff944d) }
.sound-6 { --sound: light-dark(#006f78, #5ff0f0) }
.sound-7 { --sound: light-dark(#5c574a, #f0ece2) }
