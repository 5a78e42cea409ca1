@import "stet/look";
@import "./comic.css";

@palette { color: #e6ae43; gray: warm }
