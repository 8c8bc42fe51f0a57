@import "stet/look";

/* The green of a highway sign, on warm paper. */
@palette { color: #17694a; gray: warm }

:root {
  --radius: 10px;
  --font-words: Charter, "Iowan Old Style", Georgia, "Liberation Serif", serif;
  --font-heading: var(--font-words);
  --doubt: var(--warning-mark);
}

/* Each topic has a color. None is amber, which is kept for doubt. */
.topic-0 { --topic: light-dark(#17694a, #5fcf9e); }
.topic-1 { --topic: light-dark(#2563c4, #7db2ff); }
.topic-2 { --topic: light-dark(#bf2f62, #ff8cb1); }
.topic-3 { --topic: light-dark(#7645c2, #bfa0ff); }
.topic-4 { --topic: light-dark(#0a7588, #5ad0e4); }
.topic-5 { --topic: light-dark(#b03f21, #ff9a7c); }
.topic-6 { --topic: light-dark(#566276, #aebbd0); }
