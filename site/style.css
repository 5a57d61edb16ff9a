@import "stet/look";
@import "./paints.css";

@palette { color: #a8432c; gray: warm }

:root { --ink: #3a2925 }
