{"current":{"overtime":["quiet",3330359800]},"entries":[{"job":{"shift":"ten_oclock"},"standing":{"poses":[{"x":592,"y":1525,"turn":274,"is_flipped":true},{"x":1252,"y":456,"turn":150,"is_flipped":false},{"x":1623,"y":1545,"turn":217,"is_flipped":true},{"x":419,"y":603,"turn":33,"is_flipped":true}],"move_count":4,"hint_count":4},"is_cleared":true},{"job":{"overtime":["quiet",3330359800]},"standing":{"poses":[{"x":822,"y":516,"turn":115,"is_flipped":false},{"x":1743,"y":1296,"turn":105,"is_flipped":false},{"x":789,"y":1548,"turn":149,"is_flipped":true},{"x":1605,"y":260,"turn":121,"is_flipped":false},{"x":347,"y":1098,"turn":199,"is_flipped":false},{"x":311,"y":332,"turn":293,"is_flipped":true}],"move_count":6,"hint_count":6},"is_cleared":true}]}
