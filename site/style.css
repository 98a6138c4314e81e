@import "stet/look";
@import "./score.css";

@palette { color: #1b6f66; gray: warm }

.wheel { display: block; width: min(100%, 90vh) }
