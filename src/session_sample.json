{"original_sha256":"abd786913678887c36ef45ff0b643dda3a19dc7c8dc1698e929abc90d478016f","answers":[{"cut":{"start":0,"end":8},"verdict":"pass","sweep":{"grain":{"unit":"line","count":2},"at":0,"is_recheck":false}},{"cut":{"start":8,"end":18},"verdict":"different_failure","sweep":{"grain":{"unit":"line","count":2},"at":8,"is_recheck":false}},{"cut":{"start":0,"end":4},"verdict":"pass","sweep":{"grain":{"unit":"line","count":1},"at":0,"is_recheck":false}},{"cut":{"start":13,"end":18},"verdict":"same_crash","sweep":{"grain":{"unit":"line","count":1},"at":8,"is_recheck":false}}],"protected":[{"start":4,"end":8}],"question":{"start":0,"end":2},"sweep":{"grain":{"unit":"character","count":2},"at":0,"is_recheck":false}}