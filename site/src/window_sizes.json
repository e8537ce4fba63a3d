{
  "widths": [320, 360, 412, 430, 480, 567, 568, 640, 799, 800, 1280],
  "heights": [256, 300, 319, 320, 340, 360, 400, 440, 480, 511, 512, 568, 639, 640, 720, 900, 1100]
}
