@import "stet/look";

@palette { color: #b8482a; gray: warm }

:root {
  --font-heading: "Iowan Old Style", "Palatino Linotype", Palatino, Georgia, serif;
}

main {
  max-width: 1560px;
  margin: 0 auto;
  padding: 0 20px 48px;
}
