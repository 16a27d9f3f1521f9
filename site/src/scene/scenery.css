.cloud { fill: light-dark(#ffffffb8, #ffffff14); }
