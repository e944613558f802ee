@import "stet/look";
@import "./styles/frame.css";
@import "./styles/drawing.css";
@import "./styles/design.css";
@import "./styles/window_sizes.css";
@import "./styles/dialogs.css";
@import "./styles/courtyard.css";
@import "./styles/guide.css";
@import "./styles/sheet.css";
@import "./styles/ornaments.css";

@palette { color: #a8321c; gray: warm }

/* The floor is red oxide, and is drawn on in rice flour and turmeric. */
:root {
  --font-heading: "Iowan Old Style", Palatino, "Palatino Linotype", Georgia, serif;
  --radius: 10px;
  --floor: #4a150e;
  --floor-edge: #240907;
  --flour: #fff6e3;
  --turmeric: #ffc145;
  --panel: light-dark(#fcf6ea, #1e1613);
  --raised: light-dark(#fffdf8, #2a1f1b);
  --secondary: light-dark(#f4e9d3, #382a24);
  --rule: light-dark(#e8dac0, #43332c);
}
