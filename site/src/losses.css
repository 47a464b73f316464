.alert { margin: 0 0 10px }
