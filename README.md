# Split Belt Treadmill

A UDP server that simulates a two-belt treadmill and a person walking on it.
