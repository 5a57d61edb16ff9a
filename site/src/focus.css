.panel { position: relative; scroll-margin: 0.5rem }

/* It's on the panel's border. */
.top-edge { position: absolute; top: -2px; scroll-margin: 0.5rem }
