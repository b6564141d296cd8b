def tip_position(boom_angle, stick_angle, bucket_angle): ...

def sweep(start_angle, end_angle):
    return sweep(end_angle, start_angle) if start_angle > end_angle else end_angle - start_angle
